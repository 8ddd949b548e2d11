import ./recordings { cut_tone, fragment_of, padded_tone, word }

// The samples that are kept, and the bytes that they take.
fn sizes(samples: [i16], max_bytes: SlotSize?) -> (Int, Int) {
  fitted = fit(Audio { rate: 10_000, samples }, max_bytes)
  (fitted.audio.samples.size, fitted.coding.fragment.bytes.size)
}

test "a cut in silence keeps four samples for each byte" {
  expect sizes(padded_tone(), 74) == (296, 74)
  expect sizes(padded_tone(), 1) == (4, 1)
}

test "a cut in a sound leaves room for the tail" {
  expect sizes(cut_tone, 50) == (182, 50)
  expect sizes(List.filled(300, i16(32767)), 1) == (2, 1)
}

test "a recording is cut if only its tail is too long" {
  expect sizes(cut_tone, none) == (300, 80)
  expect sizes(cut_tone, each(80, 81, 1_000_000_000)) == (300, 80)
  expect sizes(cut_tone, 79) == (299, 78)
}

// Codes every length, to see which is the longest that fits.
fn check_against_every_cut(rate: wav.SampleRate, samples: [i16]) {
  cuts = List.filled_by(samples.size + 1, kept => fragment_of(rate, samples[..kept]))
  for room in 1..=cuts[samples.size].bytes.size + 1 {
    fitted = fit(Audio { rate, samples }, SlotSize(room))
    expect cuts.find_last_where(cut => cut.bytes.size <= room) == fitted.audio.samples.size
    expect fitted.coding.fragment == cuts[fitted.audio.samples.size]
  }
}

test "a word keeps the most samples that fit, in a slot of any size" {
  check_against_every_cut(each(1, 8000, 48_000), word(120, seed: each(0..3)))
}

test "any recording keeps the most samples that fit" (rate: wav.SampleRate, samples: List<i16>) {
  check_against_every_cut(rate, samples)
}
