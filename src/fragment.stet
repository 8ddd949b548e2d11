// A run of codes that can be joined to any other.
import ./decoder { Code, State, rest, sound, state_after }
import ./stream { codes_per_byte, unpacked }
import ./tail

// This includes the silence that fills the last byte.
pub const max_tail_codes = tail.max_codes + codes_per_byte - 1

pub type Fragment { pub readonly bytes: List<u8> }
  // A decoder that starts a fragment at rest ends it at rest.
  claim state_after(unpacked(@bytes)) == rest

// The codes cover a voice of this many samples. What follows it is short, and is no louder than the
// level or the step that the voice ended on.
pub spec fn has_short_quiet_tail(codes: [Code], voice_size: Int) -> Bool {
  0 <= voice_size <= codes.size <= voice_size + 54 and every at in voice_size..codes.size {
    Int(sound(codes)[at]).abs() <= tail.level_limit(state_after(codes[..voice_size]))
  }
}

// Returns none if the codes don't end at rest.
pub fn Fragment.from_bytes(bytes: [u8]) -> Fragment? {
  claim (result is not none) == (state_after(unpacked(bytes)) == rest)
  claim if result is some(fragment) { fragment.bytes == bytes }

  if stream.final_state(bytes) == rest { Fragment { bytes } } else { none }
}

// Adds a tail to the codes of a voice.
pub fn Fragment.with_tail(voice: [Code]) -> Fragment {
  claim terminates
  claim voice.is_prefix_of(unpacked(result.bytes))
  claim has_short_quiet_tail(unpacked(result.bytes), voice.size)
  claim if state_after(voice) == rest { result.bytes.size == voice.size.ceil_div(4) }

  var state = rest
  for at, code in voice {
    invariant state == state_after(voice[..at])

    state = state.next(code)
  }

  spec limit = tail.swing(state)
  var codes = copy voice
  while state != rest or codes.size % codes_per_byte != 0 {
    invariant state == state_after(codes) and voice.is_prefix_of(codes)
    invariant codes.size + tail.codes_left(state) <= (voice.size + tail.max_codes).round_up(4)
    invariant tail.swing(state) <= limit
    invariant every at in voice.size..codes.size { Int(sound(codes)[at]).abs() <= limit }
    invariant if state_after(voice) == rest {
      state == rest and codes.size <= voice.size.round_up(4)
    }

    decreases voice.size + max_tail_codes - codes.size

    code = tail.next_code(state)
    codes.push(code)
    state = state.next(code)
  }

  Fragment { bytes: stream.pack(codes) }
}

pub fn Fragment.empty() -> Fragment { Fragment { bytes: [] } }

pub fn Fragment.silence(byte_count: Size) -> Fragment {
  claim result.bytes.size == byte_count and every byte in result.bytes { byte == 0 }

  bytes = List.filled(byte_count, u8(0))
  proof stream.zeros_are_silent(bytes)
  Fragment { bytes }
}

pub fn Fragment.append(edit self, next: Fragment) {
  claim @bytes == old @bytes + next.bytes
  claim sound(unpacked(@bytes)) == sound(unpacked(old @bytes)) + sound(unpacked(next.bytes))

  proof stream.unpacks_in_parts(@bytes, next.bytes)
  proof decoder.joins_cleanly(unpacked(@bytes), unpacked(next.bytes))
  @bytes.extend(next.bytes)
}

pub fn Fragment.sample_count(self) -> Int { codes_per_byte * @bytes.size }

// What the fragment sounds like by itself.
pub fn Fragment.play(self) -> List<i16> { stream.play(@bytes) }
