// Turns a timetable's rows into announcements, or else finds all that's wrong with them.
import ./announcement
import ./bank { Bank }
import ./names
import ./rows { Row }
import ./wordings { Filled, Wording }

// What one row comes to.
pub data Announcement { id: Text, words: List<Text> }

// A bad row, or a missing fragment and the first row that needs it.
pub data Problem { line: Int, id: Text, reason: Text }

pub data Refused { problems: List<Problem> }

// No row is bad, and each announcement has its row's id and words.
pub spec fn is_plan(
  announcements: [Announcement],
  bank: Bank,
  wordings: Map<Text, Wording>,
  rows: [Row],
  as_codes: Bool,
) -> Bool {
  are_good(bank, wordings, rows, as_codes)
    and announcements.size == rows.size
    and every at, row in rows { is_announcement_for(announcements[at], wordings, row) }
}

spec fn is_announcement_for(planned: Announcement, wordings: Map<Text, Wording>, row: Row) -> Bool {
  planned.id == row.id
    and wordings.get(row.wording) is some(wording)
    and wording.fill(row.cells) returns _
    and planned.words == wording.fill(row.cells).words
}

spec fn are_good(bank: Bank, wordings: Map<Text, Wording>, rows: [Row], as_codes: Bool) -> Bool {
  every at, row in rows {
    is_good(bank, wordings, row, as_codes)
      and every earlier in 0..at { rows[earlier].id.lower_ascii() != row.id.lower_ascii() }
  }
}

spec fn is_good(bank: Bank, wordings: Map<Text, Wording>, row: Row, as_codes: Bool) -> Bool {
  1 <= row.id.size <= 64
    and (every c in row.id.bytes { c is 'a'..='z' | 'A'..='Z' | '0'..='9' | '-' | '_' })
    and wordings.get(row.wording) is some(wording)
    and wording.fill(row.cells) returns _
    and is_sayable(bank, wording.fill(row.cells), as_codes)
}

spec fn is_sayable(bank: Bank, filled: Filled, as_codes: Bool) -> Bool {
  filled.faults.size == 0
    and filled.words.size > 0
    and names.escaped_for_older_banks(filled.words) returns _
    and announcement.can_be_said(bank, names.escaped_for_older_banks(filled.words), as_codes)
}

pub fn plan(
  bank: Bank,
  wordings: Map<Text, Wording>,
  rows: [Row],
  as_codes: Bool,
) -> List<Announcement> {
  claim succeeds == are_good(bank, wordings, rows, as_codes)
  claim if succeeds { is_plan(result, bank, wordings, rows, as_codes) }

  var announcements = List<Announcement>(), problems = List<Problem>()
  var first_uses = Map<Text, Size>(), missing = Set<Text>()
  for at, row in rows {
    invariant announcements.size == at
    invariant problems.is_empty() == are_good(bank, wordings, rows[..at], as_codes)
    invariant if problems.is_empty() {
      missing.is_empty() and every done in 0..at {
        is_announcement_for(announcements[done], wordings, rows[done])
          and first_uses.has(rows[done].id.lower_ascii())
      }
    }

    invariant every key, first in first_uses { first < at and rows[first].id.lower_ascii() == key }

    Filled { words, faults } = fill(wordings, row)
    var reasons = faults
    key = row.id.lower_ascii()
    if not is_id(row.id) {
      reasons.push("an id has to be 1 to 64 ASCII letters, digits, - or _")
    } else if first_uses.get(key) is some(first) {
      reasons.push("its id repeats {rows[first].id}, on line {rows[first].line}")
    } else {
      first_uses[key] = at
    }

    asked = names.escaped_for_older_banks(words)
    if announcement.is_too_long(bank, asked, as_codes) {
      reasons.push("it's too long for a WAV file")
    }

    if not reasons.is_empty() { problems.push(problem(row, reasons.join("; "))) }
    spec was_good = problems.is_empty()
    for done, name in announcement.missing_from(bank, asked) {
      invariant problems.is_empty() == (was_good and done == 0)
      invariant if problems.is_empty() { missing.is_empty() }

      if not missing.has(name) { problems.push(problem(row, "missing from the bank: {name}")) }
      missing.add(name)
    }

    announcements.push(Announcement { id: row.id, words })
  }

  if not problems.is_empty() { fail Refused { problems } }
  announcements
}

fn problem(row: Row, reason: Str) -> Problem { Problem { line: row.line, id: row.id, reason } }

fn is_id(id: Str) -> Bool {
  1 <= id.size <= 64 and id.bytes.all(c => c.is_letter() or c.is_digit() or c is '-' | '_')
}

fn fill(wordings: Map<Text, Wording>, row: Row) -> Filled {
  wording = wordings.get(row.wording)
    else return Filled { faults: ["there's no wording \"{row.wording}\""] }

  filled = wording.fill(row.cells)
  if filled.words.is_empty() and filled.faults.is_empty() {
    return Filled { faults: ["it comes to no words"] }
  }

  filled
}
