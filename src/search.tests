import ./recordings { vowel, word }

// A sequence of codes, which is kept as its last code and the place of the attempt that it extends.
data Attempt { state: State, error: Int = 0, code: Code = 0, parent: Int = 0 }

fn Attempt.extended(self, code: Code, sample: i16, parent: Int = 0) -> Attempt {
  state = @state.next(code)
  Attempt { state, error: @error + (Int(state.level) - sample).pow(2), code, parent }
}

fn Attempt.error_with_tail(self) -> Int {
  if @state == rest { @error } else { @extended(tail.next_code(@state), 0).error_with_tail() }
}

fn plain_advance(alive: [Attempt], sample: i16) -> List<Attempt> {
  var best = Map<(Int, Bool), Attempt>()
  for parent, attempt in alive {
    for code in 0..4 {
      if attempt.state.step == 30 and code >= 2 { continue }  // The route that isn't searched.
      next = attempt.extended(Code(code), sample, parent)
      place = (Int(next.state.step), next.state.level > sample)
      if not (best.get(place) is some(rival) and rival.error <= next.error) { best[place] = next }
    }
  }

  best.values().sorted_by(attempt => (attempt.state.step, attempt.state.level))
}

// The same search in exact numbers, on the real decoder, with no windows or vectors.
fn plain_encode(samples: [i16], start: State = rest, is_before_tail: Bool = true) -> List<Code> {
  var alive: List<List<Attempt>> = [[Attempt { state: start }]]
  for at, sample in samples { alive.push(plain_advance(alive[at], sample)) }

  last = samples.last() else 0
  winner = alive[samples.size].min_by(attempt => {
    (
      if is_before_tail { attempt.error_with_tail() } else { attempt.error },
      attempt.state.level > last,
    )
  })

  var attempt = winner else panic("nothing survived"), codes = List<Code>()
  for at in reverse 0..samples.size {
    codes.push(attempt.code)
    attempt = alive[at][attempt.parent]
  }

  codes.reversed()
}

// Searches from the end of the codes so far, keeps a window of the answer, and searches again.
fn plain_encode_in_windows(recording: [i16], windows: Windows) -> List<Code> {
  var codes = List<Code>(), state = rest
  while codes.size < recording.size {
    left = recording[codes.size..]
    seen = left.first_items(windows.size + windows.lookahead)
    for code in plain_encode(seen, state, seen.size == left.size).first_items(windows.size) {
      codes.push(code)
      state = state.next(code)
    }
  }

  codes
}

fn squared_errors(codes: [Code], recording: [i16]) -> List<Int> {
  var state = rest, errors = List<Int>()
  for at, code in codes {
    state = state.next(code)
    errors.push((Int(state.level) - recording[at]).pow(2))
  }

  errors
}

// On louder recordings, rounding can rank two close sequences the other way.
test "matches the plain search while floats are exact" (samples: List<i8>) {
  recording = samples.map(sample => i16(sample))
  expect encode(recording) == plain_encode(recording)
}

test "matches the plain search on a vowel" {
  recording = vowel(200, each(50.0, 1000.0, 32000.0))
  expect encode(recording) == plain_encode(recording)
}

test "matches the plain search where the level saturates" {
  recording = List.filled_by(
    200,
    at => i16((((at + 25) % 100 - 50).abs() * 2000 - 50000).clamp(-32768, 32767)),
  )
  expect encode(recording) == plain_encode(recording)
}

test "every route is one that the decoder takes" {
  for routes_in in routes {
    for step, route in routes_in { expect next_step(route.from, route.is_large) == step }
  }
}

test "the step is raised ahead of a sudden sound" {
  codes = encode(List.filled(40, i16(0)) + List.filled(10, i16(8000)))
  expect codes[..20].all(code => code == 0)
  expect codes[32..40].all(code => code >= 2)
}

test "matches the plain search across many seams" (samples: List<i8>, size: u8, lookahead: u8) {
  recording = samples.map(sample => i16(sample))
  windows = Windows { size: 1 + size % 12, lookahead: lookahead % 12 }
  expect encode(recording, windows) == plain_encode_in_windows(recording, windows)
}

test "matches the plain search on a word that spans several windows" {
  recording = word(13000, seed: each(0..3))
  expect encode(recording) == plain_encode_in_windows(recording, Windows {})
}

// A seam drops all the survivors but one, so what follows may come out a little worse or better.
// On 200 such words, that was by 2.5% at most.
test "the seams in a word add no more than 3% to its error" {
  recording = word(13000, seed: each(0..12))
  with_seams = squared_errors(encode(recording), recording).sum()
  without = squared_errors(encode(recording, Windows { size: recording.size }), recording).sum()
  expect 100 * with_seams <= 103 * without
}

test "a sudden sound near a seam is coded as it would be anywhere else" {
  sound = List.filled(60, i16(0)) + vowel(140, 32000.0)
  expected = plain_encode(sound)
  for distance in -40..=40 by 4 {
    silence = List.filled(Windows {}.size - 60 + distance, i16(0))
    expect encode(silence + sound)[silence.size..] == expected
  }
}

test "the seams between windows cost nothing on a steady vowel" {
  // The vowel repeats, so a period with a seam in it should be no worse than those without.
  recording = vowel(70 * 130, 9000.0)
  periods = squared_errors(encode(recording), recording).chunks(70).map(period => period.sum())
  expect periods[10..125].max() == periods[10..50].max()
}

test "every size near the end of a window is coded to its last sample" {
  size = each(Windows {}.size, Windows {}.reach()) + each(-1, 0, 1)
  recording = List.filled(size - 2, i16(0)) + [-20, -40]
  expect encode(recording).last_items(20) == plain_encode(recording.last_items(20))
}

test "silence after a loud sound is exact" {
  recording = vowel(2000, 32000.0) + List.filled(300, i16(0))
  errors = squared_errors(encode(recording), recording)
  expect errors[2100..].all(error => error == 0)
}
