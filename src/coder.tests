import ./recordings { vowel, word }

test "the search at least halves the greedy error on a voice" {
  coding = encode(vowel(1000, each(300.0, 5000.0, 32000.0)))
  expect coding.method == :searched
  expect 2 * coding.searched_error.with_tail <= coding.greedy_error.with_tail
}

test "the search at least halves the greedy error on a word that spans several windows" {
  coding = encode(word(13000, seed: each(0..3)))
  expect coding.method == :searched
  expect 2 * coding.searched_error.with_tail <= coding.greedy_error.with_tail
}

test "silence is a tie, which the search wins" {
  coding = encode(List.filled(each(0, 1, 8), i16(0)))
  expect coding.method == :searched and coding.searched_error.with_tail == 0
  expect coding.fragment.bytes.all(byte => byte == 0)
}

test "a coding that gives up the voice for a quieter tail isn't used" {
  coding = encode([2, 8, 18, 36])
  expect coding.searched_error.with_tail < coding.greedy_error.with_tail
  expect coding.searched_error.voice > coding.greedy_error.voice
  expect coding.method == :greedy
}

test "a coding that's as close to the voice but has a louder tail isn't used" {
  coding = choose(Fragment.with_tail([2, 2]), Fragment.with_tail([2, 0]), [2, 6])
  expect coding.searched_error == Error { voice: 4, with_tail: 22 }
  expect coding.greedy_error == Error { voice: 4, with_tail: 14 }
  expect coding.method == :greedy and coding.fragment == Fragment.with_tail([2, 0])
}

test "any recording can be coded" (recording: List<i16>) {
  expect encode(recording).fragment.play().size >= recording.size
}
