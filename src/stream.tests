test "a byte, worked by hand" {
  bytes = pack([2, 2, 1, 3])
  expect bytes == [0b11_01_10_10]
  expect play(bytes) == [2, 8, 4, -4]
  expect final_state(bytes) == State { level: -4, step: 5 }
}

test "zero bytes are silence" {
  expect play([]) == []
  expect play([0, 0]) == [0; 8]
}
