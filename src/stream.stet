// Codes as they're stored and played: four to a byte, with the first in the lowest bits.
import ./decoder { Code, State, rest, sound, state_after }

pub const codes_per_byte = 4

pub spec fn unpacked(bytes: [u8]) -> [Code] {
  claim result.size == 4 * bytes.size

  byte = bytes.last() else return []
  unpacked(bytes[..bytes.size - 1]) + [byte % 4, byte / 4 % 4, byte / 16 % 4, byte / 64]
}

pub proof fn unpacks_in_parts(first: [u8], second: [u8]) {
  claim unpacked(first + second) == unpacked(first) + unpacked(second)
}

pub proof fn zeros_are_silent(bytes: [u8]) {
  require every byte in bytes { byte == 0 }

  claim state_after(unpacked(bytes)) == rest
  claim every sample in sound(unpacked(bytes)) { sample == 0 }
}

pub fn pack(codes: [Code]) -> List<u8> {
  require codes.size % codes_per_byte == 0

  claim unpacked(result) == codes

  var bytes = List<u8>()
  for index in 0..codes.size / codes_per_byte {
    at = codes_per_byte * index
    bytes.push(codes[at] + 4 * codes[at + 1] + 16 * codes[at + 2] + 64 * codes[at + 3])
  }

  bytes
}

// Returns the state after each of a byte's codes.
inline fn play_byte(start: State, byte: u8) -> (State, State, State, State) {
  first = start.next(byte % 4)
  second = first.next(byte / 4 % 4)
  third = second.next(byte / 16 % 4)
  (first, second, third, third.next(byte / 64))
}

pub fn play(bytes: [u8]) -> List<i16> {
  claim result == sound(unpacked(bytes))

  var samples = List<i16>(), state = rest
  for at, byte in bytes {
    invariant state == state_after(unpacked(bytes[..at]))
    invariant samples == sound(unpacked(bytes[..at]))

    (first, second, third, fourth) = play_byte(state, byte)
    samples.extend([first.level, second.level, third.level, fourth.level])
    state = fourth
  }

  samples
}

pub fn final_state(bytes: [u8]) -> State {
  claim result == state_after(unpacked(bytes))

  var state = rest
  for at, byte in bytes {
    invariant state == state_after(unpacked(bytes[..at]))

    state = play_byte(state, byte).3
  }

  state
}
