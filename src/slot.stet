// Fades and codes as much of a recording as fits in a player's slot.
import ./coder { Coding }
import ./fade
import ./stream { codes_per_byte }
import ./wav { Audio }

pub type SlotSize = Int where 1 <= it <= 1_000_000_000

// What was kept of a recording, once it's faded, and its coding.
pub data Fitted { audio: Audio, coding: Coding }

pub fn fit(take recording: Audio, max_bytes: SlotSize?) -> Fitted {
  room = max_bytes else return fade_and_code(recording)

  // The tail needs room too. Each cut moves the fade, and gets a tail that may be longer or shorter
  // than the last one's, so none can be skipped.
  var kept = min(recording.samples.size, codes_per_byte * room)
  loop {
    fitted = fade_and_code(Audio { rate: recording.rate, samples: recording.samples[..kept] })
    if fitted.coding.fragment.bytes.size <= room { return fitted }
    kept -= 1
  }
}

fn fade_and_code(take recording: Audio) -> Fitted {
  audio = fade.faded(recording)
  coding = coder.encode(audio.samples)
  Fitted { audio, coding }
}
