fn example() -> Bank {
  Bank {
    rate: 8000,
    fragments: Map.of_pairs([("up", Fragment.with_tail([2])), ("down", Fragment.with_tail([3]))]),
  }
}

test "fragments are played in the order that's asked for, and may repeat" {
  up: List<i16> = [2, 0, 1, -1, 1, 0, 0, 0]
  down: List<i16> = [-2, 0, 1, -1, 1, 0, 0, 0]
  expect join(example(), ["down", "up", "up"]).play() == down + up + up
  expect join(example(), []).bytes == []
}

test "a refusal names every missing fragment once" {
  expect join(example(), ["up", "left", "down", "Up", "left"]) fails Missing {
    names: ["left", "Up"],
  }
}
