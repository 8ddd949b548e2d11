// How a time in a timetable is said.

// Returns none unless the cell is H:MM or HH:MM, with an optional :SS.
pub fn words(cell: Str) -> List<Text>? {
  fields = cell.split(':').list()
  [hours, minutes, ..] = fields else return none
  if fields.size > 3 or hours.size > 2 { return none }
  if fields.get(2) is some(seconds) and sixtieths(seconds) is none { return none }

  // A railway's day runs on past midnight, so 25:10 is ten past one.
  hour = (try hours.bytes.parse_digits_max(10, 29)) % 24
  minute = try sixtieths(minutes)
  if minute == 0 { ["{hour}時"] } else { ["{hour}時", "{minute}分"] }
}

fn sixtieths(digits: Str) -> Int? {
  if digits.size == 2 { digits.bytes.parse_digits_max(10, 59) } else { none }
}
