// Steers the decoder back to rest from any state.
//
// Every code heads for level 0. It's a small move if small moves can still get there before the
// step has shrunk to nothing, and a large one otherwise.
import ./decoder { Code, State, Step, code_for, move_size, rest, step_count }

// The most codes that it can take to come to rest.
pub const max_codes = 51

// For each step, one more than the sum of the small moves from there down. The spare 1 can be lost
// in three codes from step 0, by the levels -1, 1 and 0.
const reaches: [u16; step_count] = [
  0, 2, 4, 7, 11, 17, 25, 36, 51, 71, 98, 134, 182, 247, 335, 454, 615, 832, 1125, 1521, 2055, 2776,
  3750, 5065, 6840, 9236, 12470, 16836, 22730, 30687, 41429, 55931,
]

fn is_out_of_reach(state: State) -> Bool { Int(state.level).abs() > reaches[state.step] }

pub fn next_code(state: State) -> Code {
  claim if state == rest {
    state.next(result) == rest
  } else {
    codes_left(state.next(result)) < codes_left(state)
  }

  claim swing(state.next(result)) <= swing(state)

  code_for(is_large: is_out_of_reach(state), is_down: state.level > 0)
}

// A limit on the number of codes between a state and rest.
pub spec fn codes_left(state: State) -> Int {
  claim 0 <= result <= max_codes

  if state == rest { return 0 }
  if Int(state.level).abs() == 1 and state.step <= 2 {
    return if state.step == 0 { 3 } else { state.step }
  }

  // At worst the step climbs to the top, two at a time, before it comes all the way down.
  if is_out_of_reach(state) {
    (step_count - state.step) / 2 + step_count + 3
  } else {
    state.step + 3
  }
}

// How far from 0 a tail may go: to the level it starts at, or by the smallest move that the decoder
// can make there.
pub spec fn level_limit(state: State) -> Int {
  max(Int(state.level).abs(), move_size(state.step, is_large: false))
}

// A limit on the level from here to rest, which no code of the tail raises. It's `level_limit`,
// except that the move of 2 from -1 to 1, or back, goes no further from 0.
pub spec fn swing(state: State) -> Int {
  claim Int(state.level).abs() <= result <= level_limit(state)

  if Int(state.level).abs() == 1 and state.step <= 2 { 1 } else { level_limit(state) }
}
