fn said(cell: Str) -> Text { (words(cell) else return "bad").join(" ") }

expect said("09:05") == "9時 5分" and said("24:00") == "0時" and said("29:59:59") == "5時 59分"

test "every hour and minute of two digits is said or refused" {
  for hour in 0..100 {
    for minute in 0..100 {
      expected = if hour > 29 or minute > 59 {
        "bad"
      } else {
        "{if hour < 24 { hour } else { hour - 24 }}時{if minute > 0 { " {minute}分" } else { "" }}"
      }

      expect said("{hour}:{minute.zero_pad(2)}") == expected
      expect said("{hour.zero_pad(2)}:{minute.zero_pad(2)}:30") == expected
    }
  }
}

test "nothing else is a time" {
  expect said(each("", "9", "905", ":05", "9:", "9:5", "9:005", "009:05", "+9:05", "9:-5")) == "bad"
  expect said("9:05{each(":", ":5", ":60", ":000", ":00:00", " 9:10", "a")}") == "bad"
  expect said(each("９:05", "9：05", "9 :05", "9: 5", "9.05")) == "bad"
}
