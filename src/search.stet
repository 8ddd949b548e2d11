// The coder that looks ahead: a Viterbi search over a reduced set of the decoder's states.
//
// It keeps 64 sequences of codes alive. For each step, they're the one with the least error that's
// now above the recording, and the one that isn't. A sequence that has raised its step ahead of a
// sudden sound therefore survives until that pays off, and the work needs no sorting or branches:
// each step is one lane of a vector.
//
// Nothing here has to be right for a bank to be. The coder measures what the search proposes.
import ./decoder { Code, State, Step, code_for, move_size, next_step, rest, step_count }
import ./tail

// Tests choose smaller windows, to put many seams in a short recording.
pub data Windows {
  // The search settles this many codes at a time, so that its memory stays in the cache.
  size: Size = 4096,

  // How far past a window it looks first. The survivors seldom disagree about anything that old.
  lookahead: Size = 128,
} where size > 0

fn Windows.reach(self) -> Int { @size + @lookahead }

// A number for each step. An F32 holds any level exactly, and errors closely enough to rank them.
type PerStep = [F32; step_count]

// 1 for a level that's above the recording, and otherwise 0.
type Side = Int where 0 <= it < 2

// A way to arrive at a step, by a move in either direction.
data Route { from: Step, is_large: Bool }

// The first and the last route to each step. Only the top step has a third, which isn't searched.
const routes: [[Route; step_count]; 2] = find_routes()

const route_moves: [PerStep; 2] = [move_sizes(routes[0]), move_sizes(routes[1])]

fn find_routes() -> [[Route; step_count]; 2] {
  all = List.filled_by(2 * step_count, at => Route { from: at / 2, is_large: at % 2 == 1 })
  var found = [[all[0]; step_count]; 2]
  for step in 0..step_count {
    arriving = all.filter(route => next_step(route.from, route.is_large) == step)
    found[0][step] = arriving[0]
    found[1][step] = arriving[arriving.size - 1]
  }

  found
}

fn move_sizes(routes_in: [Route; step_count]) -> PerStep {
  var sizes = [F32(0); step_count]
  for step, route in routes_in { sizes[step] = F32(move_size(route.from, route.is_large)) }
  sizes
}

// The ends of the surviving sequences, by side and step. An empty place has an infinite error.
data Survivors { levels: [PerStep; 2], errors: [PerStep; 2] }

// How each survivor got through one sample: 4 * its route + 2 * its previous side + 1 if it moved
// down.
type Choices = [[u8; step_count]; 2]

pub fn encode(recording: [i16], windows: Windows = Windows {}) -> List<Code> {
  claim result.size == recording.size

  var codes = List.filled(recording.size, Code(0)), state = rest
  var history = List.filled(min(recording.size, windows.reach()), [[u8(0); step_count]; 2])
  for start in 0..recording.size by windows.size {
    end = min(start + windows.reach(), recording.size)
    survivors = explore(state, recording[start..end], edit history[..end - start])
    (side, step) = survivors.best(is_before_tail: end == recording.size)
    trace_back(history[..end - start], side, step, edit codes[start..end])
    for code in codes[start..min(start + windows.size, end)] { state = state.next(code) }
  }

  codes
}

simd fn explore(start: State, samples: [i16], edit history: [Choices]) -> Survivors {
  require history.size == samples.size

  var survivors = Survivors {
    levels: [[F32(start.level); step_count]; 2],
    errors: [[F32.infinity(); step_count]; 2],
  }

  survivors.errors[0][start.step] = 0.0
  for at, sample in samples {
    survivors.advance(F32(sample), edit history[at])
    if at % 32 == 31 { survivors.subtract_least_error() }
  }

  survivors
}

// Tries each code after each survivor, and keeps the best for each side and step.
inline fn Survivors.advance(edit self, sample: F32, edit choices: Choices) {
  var levels = [[F32(0); step_count]; 2], errors = [[F32.infinity(); step_count]; 2]
  var chosen = [[u32(0); step_count]; 2]
  for choice in 0..8 {
    (route, from_side, is_down) = (choice / 4, choice / 2 % 2, choice % 2 == 1)
    var level = along(routes[route], @levels[from_side])
    var error = along(routes[route], @errors[from_side])
    for step in 0..step_count {
      level[step] = moved(level[step], route_moves[route][step], is_down)
      error[step] += (level[step] - sample) * (level[step] - sample)
    }

    for side in 0..2 {
      for step in 0..step_count {
        is_on_side = if side == 1 { level[step] > sample } else { level[step] <= sample }
        is_better = is_on_side & (error[step] < errors[side][step])
        levels[side][step] = if is_better { level[step] } else { levels[side][step] }
        errors[side][step] = if is_better { error[step] } else { errors[side][step] }
        chosen[side][step] = if is_better { u32(choice) } else { chosen[side][step] }
      }
    }
  }

  for side in 0..2 {
    for step in 0..step_count { choices[side][step] = u8.wrap(chosen[side][step]) }
  }

  (@levels, @errors) = (levels, errors)
}

// Moves each step's number to the steps that its routes lead to.
inline fn along(routes_in: [Route; step_count], numbers: PerStep) -> PerStep {
  var arrived = [F32(0); step_count]
  for step in 0..step_count { arrived[step] = numbers[routes_in[step].from] }
  arrived
}

// The decoder's move, in floats.
inline fn moved(level: F32, size: F32, is_down: Bool) -> F32 {
  if is_down {
    if level - size > -32768.0 { level - size } else { -32768.0 }
  } else {
    if level + size < 32767.0 { level + size } else { 32767.0 }
  }
}

// Without this, the errors of a quiet passage would be lost in rounding after a loud one.
inline fn Survivors.subtract_least_error(edit self) {
  var least = F32.infinity()
  for side_errors in @errors {
    for error in side_errors {
      if error < least { least = error }
    }
  }

  for side in 0..2 {
    for step in 0..step_count { @errors[side][step] -= least }
  }
}

fn Survivors.best(self, is_before_tail: Bool) -> (Side, Step) {
  var best: (Side, Step) = (0, 0), least = F32.infinity()
  for side in 0..2 {
    for step in 0..step_count {
      var error = @errors[side][step]
      if is_before_tail {
        level = @levels[side][step].to_int(-32768, 32767) else panic("a level is out of range")
        error += tail_error(State { level: i16(level), step })
      }

      if error < least { (best, least) = ((side, step), error) }
    }
  }

  best
}

fn tail_error(start: State) -> F32 {
  claim terminates

  var state = start, error = F32(0)
  while state != rest {
    decreases tail.codes_left(state)

    state = state.next(tail.next_code(state))
    error += F32(state.level) * F32(state.level)
  }

  error
}

// Writes the codes that led to a survivor.
fn trace_back(history: [Choices], last_side: Side, last_step: Step, edit codes: [Code]) {
  require codes.size == history.size

  var side = last_side, step = last_step
  for at, choices in reverse history {
    choice = choices[side][step]
    route = routes[Int(choice >= 4)][step]
    codes[at] = code_for(route.is_large, is_down: choice % 2 == 1)
    (side, step) = (choice / 2 % 2, route.from)
  }
}
