// Fades and codes as much of a recording as fits in a player's slot.
import ./coder { Coding }
import ./fade
import ./stream { codes_per_byte }
import ./wav { Audio }

pub type SlotSize = Int where 1 <= it <= 1_000_000_000

// What was kept of a recording, once it's faded, and its coding.
pub data Fitted { audio: Audio, coding: Coding }

// Once it's faded and coded, the recording takes no more than this many bytes.
spec fn fits(recording: Audio, limit: Int) -> Bool {
  fade.faded(recording) returns _
    and coder.encode(fade.faded(recording).samples) returns _
    and coder.encode(fade.faded(recording).samples).fragment.bytes.size <= limit
}

spec fn start_of(recording: Audio, size: Size) -> Audio {
  Audio { rate: recording.rate, samples: recording.samples.first_items(size) }
}

pub fn fit(take recording: Audio, max_bytes: SlotSize?) -> Fitted {
  spec whole = old recording
  spec full_size = whole.samples.size
  claim terminates

  // Only the end is lost, and what's left is treated like any other recording.
  claim result.audio == fade.faded(start_of(whole, result.audio.samples.size))
  claim result.coding == coder.encode(result.audio.samples)

  claim if max_bytes is some(limit) { result.coding.fragment.bytes.size <= limit }

  // Nothing changes with no slot, or with one that the fragment already fits.
  claim if max_bytes is none { result.audio == fade.faded(whole) }
  claim if max_bytes is some(limit) and fits(whole, limit) { result.audio == fade.faded(whole) }

  // No longer cut would fit, and no more of the slot is given up than a tail could need.
  claim if max_bytes is some(limit) {
    every longer in result.audio.samples.size + 1..=full_size {
      not fits(start_of(whole, longer), limit)
    }
  }

  claim if max_bytes is some(limit) { result.audio.samples.size >= min(full_size, 4 * limit - 54) }

  // Even the smallest slot keeps something. One sample is silent once it's faded, and
  // `coder.encode` claims that silence needs no tail, so it takes just one byte.
  claim if full_size > 0 { result.audio.samples.size > 0 }

  room = max_bytes else return fade_and_code(recording)

  // The tail needs room too. Each cut moves the fade, and gets a tail that may be longer or shorter
  // than the last one's, so none can be skipped.
  var kept = min(recording.samples.size, codes_per_byte * room)
  loop {
    // A tail has at most 54 codes, so the cut never goes further back than that.
    invariant min(full_size, 4 * room - 54) <= kept and 0 <= kept <= full_size
    invariant every longer in kept + 1..=full_size { not fits(start_of(whole, longer), room) }
    decreases kept

    fitted = fade_and_code(Audio { rate: recording.rate, samples: recording.samples[..kept] })
    if fitted.coding.fragment.bytes.size <= room { return fitted }
    kept -= 1
  }
}

fn fade_and_code(take recording: Audio) -> Fitted {
  audio = fade.faded(recording)
  coding = coder.encode(audio.samples)
  Fitted { audio, coding }
}
