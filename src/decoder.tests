test "each code, worked by hand" {
  state = State { level: 100, step: 10 }
  expect state.next(0) == State { level: 127, step: 9 }
  expect state.next(1) == State { level: 73, step: 9 }
  expect state.next(2) == State { level: 156, step: 12 }
  expect state.next(3) == State { level: 44, step: 12 }
}

test "code 0 keeps the decoder at rest" { expect rest.next(0) == rest }

test "the level and the step stop at the ends of their ranges" {
  expect State { level: 30000, step: 30 }.next(2) == State { level: 32767, step: 31 }
  expect State { level: -30000, step: 31 }.next(3) == State { level: -32768, step: 31 }
}
