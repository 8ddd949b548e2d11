fn faded_at(rate: wav.SampleRate, samples: List<i16>) -> List<i16> {
  faded(Audio { rate, samples }).samples
}

test "a recording that's too short for two fades follows the same rule" {
  expect faded_at(16000, List.filled(5, i16(-1000))) == [0, -12, -25, -12, 0]
  expect faded_at(16000, [32767, -32768]) == [0, 0]
  expect faded_at(16000, [32767]) == [0]
  expect faded_at(16000, []) == []
}

test "a fade's length is rounded down, and is at least one sample" {
  level = List.filled(8, i16(100))
  expect faded_at(each(1, 199, 399), level) == [0, 100, 100, 100, 100, 100, 100, 0]
  expect faded_at(each(400, 599), level) == [0, 50, 100, 100, 100, 100, 50, 0]
  expect faded_at(600, level) == [0, 33, 66, 100, 100, 66, 33, 0]
}

test "the loudest samples can be faded" {
  samples = faded_at(16000, List.filled(200, i16(-32768)))
  expect samples[79..81] == [-32358, -32768] and samples[119..121] == [-32768, -32358]
}
