// The coder that doesn't look ahead. It sets the standard that the search has to meet.
import ./decoder { Code, State, rest, state_after }

pub fn encode(recording: [i16]) -> List<Code> {
  claim result.size == recording.size
  claim every at, code in result { is_nearest(state_after(result[..at]), code, recording[at]) }

  var codes = List<Code>(), state = rest
  for done, sample in recording {
    invariant codes.size == done and state == state_after(codes)
    invariant every at, code in codes { is_nearest(state_after(codes[..at]), code, recording[at]) }

    code = nearest_code(state, sample)
    codes.push(code)
    state = state.next(code)
  }

  codes
}

pub spec fn is_nearest(state: State, code: Code, sample: i16) -> Bool {
  every other: Code {
    (Int(state.next(code).level) - sample).abs() <= (Int(state.next(other).level) - sample).abs()
  }
}

// A tie goes to the lowest code.
fn nearest_code(state: State, sample: i16) -> Code {
  // Each code rides in the low bits of its distance, which avoids branches that can't be predicted.
  var best = Int.max_value()
  for code in 0..4 {
    best = min(best, 4 * (Int(state.next(Code(code)).level) - sample).abs() + code)
  }

  Code(best % 4)
}

expect encode([0, 5, 9, 3, -20]) == [0, 2, 2, 1, 3]
expect encode([1]) == [0]
