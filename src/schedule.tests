import ./line { line_bank }

const wordings_file = """
  any: [\{a}]
  timed: \{a:time} 渋谷
  cars: です [\{a} \{cars}両]
  """

// Gives each announcement, or else each problem.
fn outcome(lines: [Str], as_codes: Bool = false, bank: Bank = line_bank()) -> List<Text> {
  day = rows.decode("id,wording,a\n{lines.join("\n")}")
  announcements = plan(bank, wordings.decode(wordings_file), day, as_codes) catch Refused(refused) {
    return refused.problems.map(found => "{found.line} {found.id}: {found.reason}")
  }

  announcements.map(planned => "{planned.id} = {planned.words.join(" ")}")
}

test "each row is an announcement, in order" {
  longest = "aZ09-_zA".repeat(8)
  expect outcome(["2,any,新宿 +60000", "{longest},any,+1"]) == ["2 = 新宿 +60000", "{longest} = +1"]
  expect outcome([]) == []
}

test "an id that's empty, too long or has another character is bad" {
  id = each("", "a".repeat(65), "a b", "..", "a/b", "a.wav", "１", "é", "@", "[", "`", ":")
  expect outcome(["{id},any,です"])
    == ["2 {id}: an id has to be 1 to 64 ASCII letters, digits, - or _"]
}

test "every problem is found in one run, and each missing fragment once" {
  expect outcome([
    "1m,any,品川 です 品川",
    "2M,timed,9:60",
    "1M,Any,",
    "3M,any,",
    "4M,timed,",
    "5M,cars,",
    "6M,any,渋谷 +0 品川",
    "7M,any,です",
    "2M,any,上野",
  ])
    == [
      "2 1m: missing from the bank: 品川",
      `3 2M: its a, "9:60", isn't a time`,
      "3 2M: missing from the bank: 渋谷",
      `4 1M: there's no wording "Any"; its id repeats 1m, on line 2`,
      "5 3M: it comes to no words",
      "6 4M: its a is empty",
      `7 5M: there's no column "cars"`,
      "8 6M: missing from the bank: +0",
      "10 2M: its id repeats 2M, on line 3",
      "10 2M: missing from the bank: 上野",
    ]
}

test "a row that's too long for a WAV file is bad, unless it's wanted as codes" {
  fast = Bank { ..line_bank(), rate: 40_000_000 }
  expect outcome(["1,any,+60000"], false, fast) == ["2 1: it's too long for a WAV file"]
  expect outcome(["1,any,+60000"], true, fast) == ["1 = +60000"]
}
