fn example() -> Bank {
  Bank {
    rate: 8000,
    fragments: Map.of_pairs([("up", Fragment.with_tail([2])), ("down", Fragment.with_tail([3]))]),
  }
}

test "fragments are played in the order that's asked for, and may repeat" {
  up: List<i16> = [2, 0, 1, -1, 1, 0, 0, 0]
  down: List<i16> = [-2, 0, 1, -1, 1, 0, 0, 0]
  expect join(example(), ["down", "up", "up"]).play() == down + up + up
  expect join(example(), []).bytes == []
}

test "a refusal names every missing fragment once" {
  expect render(example(), ["up", "left", "down", "Up", "left"], each(false, true)) fails Missing {
    names: ["left", "Up"],
  }
}

test "a pause is silent, and its neighbors sound as they do alone" (length: pause.Milliseconds) {
  (up, down) = (join(example(), ["up"]).play(), join(example(), ["down"]).play())
  expect join(example(), ["up", "+{length}", "down"]).play()
    == up + List.filled(8 * length, i16(0)) + down
}

test "what only looks like a pause is missing" {
  expect render(example(), ["+0", "+1", "+01", "+60001"], true) fails Missing {
    names: ["+0", "+01", "+60001"],
  }
}

test "what's too long for a WAV file is refused before it's joined" {
  // Four samples last a millisecond, and a WAV file has room for 2,147,483,629.
  slow = Bank { ..example(), rate: 4000 }
  minutes: List<Text> = List.filled(8947, "+60000")
  expect not is_too_long(slow, minutes + ["+50905", "up"], false)
  expect render(slow, minutes + ["+50906", "up"], false) fails TooLong {}
  expect not is_too_long(slow, minutes + minutes, true)
  expect render(Bank { ..slow, rate: (1 << 31) - 1 }, minutes, false) fails TooLong {}
}
