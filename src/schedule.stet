// Turns a timetable's rows into announcements, or else finds all that's wrong with them.
import ./announcement
import ./bank { Bank }
import ./names
import ./rows { Row }
import ./wordings { Filled, Wording }

pub data Entry { id: Text, words: List<Text> }

// A bad row, or a missing fragment and the first row that needs it.
pub data Problem { line: Int, id: Text, reason: Text }

pub data Refused { problems: List<Problem> }

pub fn plan(bank: Bank, wordings: Map<Text, Wording>, rows: [Row], as_codes: Bool) -> List<Entry> {
  var entries = List<Entry>(), problems = List<Problem>()
  var first_uses = Map<Text, Size>(), missing = Set<Text>()
  for at, row in rows {
    Filled { words, faults } = fill(wordings, row)
    var reasons = faults
    key = row.id.lower_ascii()
    if not is_id(row.id) {
      reasons.push("an id has to be 1 to 64 ASCII letters, digits, - or _")
    } else if first_uses.get(key) is some(first) {
      reasons.push("its id repeats {rows[first].id}, on line {rows[first].line}")
    } else {
      first_uses[key] = at
    }

    asked = names.as_arguments(words)
    if announcement.is_too_long(bank, asked, as_codes) {
      reasons.push("it's too long for a WAV file")
    }

    if not reasons.is_empty() { problems.push(problem(row, reasons.join("; "))) }
    for name in announcement.missing_from(bank, asked) {
      if not missing.has(name) { problems.push(problem(row, "missing from the bank: {name}")) }
      missing.add(name)
    }

    entries.push(Entry { id: row.id, words })
  }

  if not problems.is_empty() { fail Refused { problems } }
  entries
}

fn problem(row: Row, reason: Str) -> Problem { Problem { line: row.line, id: row.id, reason } }

fn is_id(id: Str) -> Bool {
  1 <= id.size <= 64 and id.bytes.all(c => c.is_letter() or c.is_digit() or c is '-' | '_')
}

fn fill(wordings: Map<Text, Wording>, row: Row) -> Filled {
  wording = wordings.get(row.wording)
    else return Filled { faults: ["there's no wording \"{row.wording}\""] }

  filled = wording.fill(row.cells)
  if filled.words.is_empty() and filled.faults.is_empty() {
    return Filled { faults: ["it comes to no words"] }
  }

  filled
}
