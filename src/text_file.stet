// What the wordings' file and the timetable's have in common.
import unicode

// A file's first problem.
pub data Malformed { line: Int, reason: Text }

const blanks = ascii_set(" \t\r\n")

// Gives `parse` the file's text in NFC, with no byte order mark, and with plain spaces in place of
// full-width ones.
pub fn decode<T: Owned>(file: [u8], parse: fn(Str) -> T fails Malformed) -> T fails Malformed {
  text = unicode.nfc(file.utf8_lossy().trim_prefix("\u{feff}")).replace("\u{3000}", " ")
  bad_at = file.find_invalid_utf8() else return parse(text)

  // An earlier line may have a problem of its own.
  line = 1 + file[..bad_at].count(byte => byte == '\n')
  _ = parse(text) catch problem {
    if problem.line < line { fail problem }
  }

  fail Malformed { line, reason: "it isn't UTF-8" }
}

pub fn trim(text: Str) -> Str { text.trim_chars(blanks) }

pub fn words(text: Str) -> List<Str> { text.split_in(blanks).filter(word => not word.is_empty()) }

expect words(" a\tb\r\nc\u{a0}d\u{c}e ") == ["a", "b", "c\u{a0}d\u{c}e"]
