import ./voices { vowel }

data Attempt { state: State = rest, error: Int = 0, codes: List<Code> = [] }

fn Attempt.extended(self, code: Code, sample: i16) -> Attempt {
  state = @state.next(code)
  Attempt { state, error: @error + (Int(state.level) - sample).pow(2), codes: @codes + [code] }
}

fn Attempt.error_with_tail(self) -> Int {
  if @state == rest { @error } else { @extended(tail.next_code(@state), 0).error_with_tail() }
}

// The same search in exact numbers, on the real decoder, with no windows or vectors.
fn plain_encode(recording: [i16]) -> List<Code> {
  var alive: List<Attempt> = [Attempt {}]
  for sample in recording {
    var best = Map<(Int, Bool), Attempt>()
    for attempt in alive {
      for code in 0..4 {
        if attempt.state.step == 30 and code >= 2 { continue }  // The route that isn't searched.
        next = attempt.extended(Code(code), sample)
        place = (Int(next.state.step), next.state.level > sample)
        if not (best.get(place) is some(rival) and rival.error <= next.error) { best[place] = next }
      }
    }

    alive = best.values().sorted_by(attempt => (attempt.state.step, attempt.state.level))
  }

  last = recording.last() else 0
  winner = alive.min_by(attempt => (attempt.error_with_tail(), attempt.state.level > last))
  (winner else panic("nothing survived")).codes
}

fn squared_errors(recording: [i16]) -> List<Int> {
  var state = rest, errors = List<Int>()
  for at, code in encode(recording) {
    state = state.next(code)
    errors.push((Int(state.level) - recording[at]).pow(2))
  }

  errors
}

// On louder recordings, rounding can rank two close sequences the other way.
test "matches the plain search while floats are exact" (samples: List<i8>) {
  recording = samples.map(sample => i16(sample))
  expect encode(recording) == plain_encode(recording)
}

test "matches the plain search on a vowel" {
  recording = vowel(200, each(50.0, 1000.0, 32000.0))
  expect encode(recording) == plain_encode(recording)
}

test "matches the plain search where the level saturates" {
  recording = List.filled_by(
    200,
    at => i16((((at + 25) % 100 - 50).abs() * 2000 - 50000).clamp(-32768, 32767)),
  )
  expect encode(recording) == plain_encode(recording)
}

test "every route is one that the decoder takes" {
  for row in routes {
    for step, route in row { expect next_step(route.from, route.is_large) == step }
  }
}

test "the step is raised ahead of a sudden sound" {
  codes = encode(List.filled(40, i16(0)) + List.filled(10, i16(8000)))
  expect codes[..20].all(code => code == 0)
  expect codes[32..40].all(code => code >= 2)
}

test "the seams between windows cost nothing" {
  // The vowel repeats, so a period with a seam in it should be no worse than those without.
  periods = squared_errors(vowel(70 * 130, 9000.0)).chunks(70).map(period => period.sum())
  expect periods[10..125].max() == periods[10..50].max()
}

test "every size near the end of a window is coded to its last sample" {
  size = window_size + each(0, lookahead) + each(-1, 0, 1)
  recording = List.filled(size - 2, i16(0)) + [-20, -40]
  expect encode(recording).last_items(20) == plain_encode(recording.last_items(20))
}

test "silence after a loud sound is exact" {
  errors = squared_errors(vowel(2000, 32000.0) + List.filled(300, i16(0)))
  expect errors[2100..].all(error => error == 0)
}
