// The decoder that a station's player runs. Each two-bit code gives one sample: it moves the level
// up or down, by a small or a large amount, and picks the step that sizes the next move.

// Bit 0 is `down_bit`, and bit 1 is `large_bit`.
pub type Code = u8 where it < 4

pub const down_bit: u8 = 1
pub const large_bit: u8 = 2

pub const step_count = 32

pub type Step = Int where 0 <= it < step_count

// The small move of each step, which grows by about 35%. The first is 0, so that the decoder can
// stay at rest.
const small_moves: [u16; step_count] = [
  0, 1, 2, 3, 4, 6, 8, 11, 15, 20, 27, 36, 48, 65, 88, 119,
  161, 217, 293, 396, 534, 721, 974, 1315, 1775, 2396, 3234, 4366, 5894, 7957, 10742, 14502,
]

pub data State { level: i16, step: Step }

// The state that every fragment begins and ends in.
pub const rest = State { level: 0, step: 0 }

pub fn code_for(is_large: Bool, is_down: Bool) -> Code {
  (if is_large { large_bit } else { 0 }) + (if is_down { down_bit } else { 0 })
}

pub fn move_size(step: Step, is_large: Bool) -> Int {
  small = Int(small_moves[step])
  if is_large { 2 * small + 2 } else { small }
}

pub fn next_step(step: Step, is_large: Bool) -> Step {
  (step + if is_large { 2 } else { -1 }).clamp(0, step_count - 1)
}

// The level saturates at the ends of its range, as audio should.
pub fn State.next(self, code: Code) -> State {
  is_large = code >= large_bit
  size = move_size(@step, is_large)
  level = Int(@level) + if code % 2 == down_bit { -size } else { size }
  State { level: i16(level.clamp(-32768, 32767)), step: next_step(@step, is_large) }
}

// Where the codes leave a decoder that starts at rest.
pub spec fn state_after(codes: [Code]) -> State {
  last = codes.last() else return rest
  state_after(codes[..codes.size - 1]).next(last)
}

// What a decoder that starts at rest plays for the codes.
pub spec fn sound(codes: [Code]) -> [i16] {
  claim result.size == codes.size

  if codes.size == 0 { return [] }
  sound(codes[..codes.size - 1]) + [state_after(codes).level]
}

// Codes that end at rest have no effect on what's played after them.
pub proof fn joins_cleanly(first: [Code], second: [Code]) {
  require state_after(first) == rest

  claim state_after(first + second) == state_after(second)
  claim sound(first + second) == sound(first) + sound(second)
}
