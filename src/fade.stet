// Fades a recording in and out, so that a take that's cut close doesn't click.
import ./wav { Audio }

// A fade takes 5 ms, rounded down to whole samples.
const fades_per_second = 200

pub fn faded(take recording: Audio) -> Audio {
  spec original = old recording.samples
  spec size = original.size
  spec rate = old recording.rate
  claim result.rate == rate and result.samples.size == size
  claim every at, sample in original {
    distance = min(at, size - 1 - at)
    length = max(rate / 200, 1)
    result.samples[at] == if distance < length { sample * distance / length } else { sample }
  }

  // It begins and ends in silence.
  claim if size > 0 { result.samples[0] == 0 and result.samples[size - 1] == 0 }

  // No sample gets louder or changes sides, and none changes that's 5 ms or more from both ends.
  claim every at, sample in original { min(sample, 0) <= result.samples[at] <= max(sample, 0) }

  claim every at, sample in original {
    if 1000 * at >= 5 * rate and 1000 * (size - 1 - at) >= 5 * rate { result.samples[at] == sample }
  }

  length = max(recording.rate / fades_per_second, 1)
  last = recording.samples.size - 1
  for at, edit sample in recording.samples {
    distance = min(at, last - at)
    if distance < length { sample = i16(sample * distance / length) }
  }

  recording
}
