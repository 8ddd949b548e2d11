test "a tail, worked by hand" {
  expect Fragment.with_tail([2, 2, 2]).play() == [2, 8, 18, 10, 4, 0, 3, 1, 0, 0, 0, 0]
}

test "a voice that ends at rest only has its last byte filled" {
  expect Fragment.with_tail([]).bytes == []
  expect Fragment.with_tail([0]).bytes == [0]
  expect Fragment.with_tail([0, 0, 0, 0]).bytes == [0]
}

test "a voice that's cut off at full scale comes to rest" {
  fragment = Fragment.with_tail(List.filled(40, Code(each(2, 3))))
  expect Int(fragment.play()[39]).abs() >= 32767
  expect stream.final_state(fragment.bytes) == rest
}

test "a fragment sounds the same after any other" (before: List<Code>, voice: List<Code>) {
  first = Fragment.with_tail(before)
  second = Fragment.with_tail(voice)
  expect stream.play(first.bytes + second.bytes) == first.play() + second.play()
}

test "codes that don't end at rest aren't a fragment" {
  expect Fragment.from_bytes([0b10_00_00_00]) is none
  expect Fragment.from_bytes([0]) is not none
}
