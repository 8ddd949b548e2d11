// What fragments are called.
//
// A file's name or an argument can be any bytes, but it reaches the program as valid text, with
// escapes. Each byte that isn't part of a UTF-8 character becomes one of the private-use characters
// U+10FE80 to U+10FEFF. If one of those characters is really there, its four bytes are escaped too,
// so that it can't be taken for an escape. `system.raw_name_bytes` undoes both kinds.
//
// A name that's saved with escapes isn't its file's name to a player, so `build` refuses both
// kinds. Older versions saved them, and their banks still play. `say` finds such a name because its
// arguments have the same escapes. `timetable` reads its words from files, so it adds them itself.
import system
import unicode

pub table Problem | message: Str {
  not_utf8        | "its name isn't UTF-8, so rename it in UTF-8"
  private_use     | "its name has a character from U+10FE80 to U+10FEFF, so rename it"
}

// A kana such as じ may be one character, or し and a voicing mark. File names and keyboards
// differ.
pub fn normalized(name: Str) -> Text { unicode.nfc(name) }

pub fn all_normalized(names: [Text]) -> List<Text> {
  claim result.size == names.size
  claim every at, name in names { result[at] == unicode.nfc(name) }

  names.map(name => normalized(name))
}

// The names that `say` would look for if these words were its arguments.
pub fn escaped_for_older_banks(words: [Text]) -> List<Text> {
  all_normalized(words.map(word => system.decode_file_name(word.bytes)))
}

// The path is a folder, if any, then a name from `start` to `dot`, and then one extension.
pub spec fn has_name_at(path: [u8], start: Int, dot: Int) -> Bool {
  0 <= start < dot < path.size
    and (start == 0 or path[start - 1] == '/')
    and path[dot] == '.'
    and every at in start..path.size { path[at] != '/' and (at <= dot or path[at] != '.') }
}

// A file's name, without the folder or the extension.
fn stem(path: Str) -> Str {
  claim every start: Size, dot: Size {
    if has_name_at(path.bytes, start, dot) { result.bytes == path.bytes[start..dot] }
  }

  file_name = if path.find_last('/') is some(slash) { path[slash + 1..] } else { path }
  if file_name.find_last('.') is some(dot) and dot > 0 { return file_name[..dot] }
  file_name
}

// A recording is named after its file.
pub fn from_path(path: Str) -> Text {
  claim result == unicode.nfc(stem(path))

  normalized(stem(path))
}

// The name that `build` may save a recording under, which has no escapes.
pub fn for_new_fragment(path: Str) -> Text fails Problem {
  claim if succeeds {
    result == from_path(path) and stands_for_utf8(result) and is_named_after(result, path)
  }

  name = from_path(path)
  if system.raw_name_bytes(name).utf8() is none { fail :not_utf8 }

  // This is true of both kinds of escape, so it has to come after the other is ruled out.
  if system.raw_name_bytes(stem(path)) != stem(path).bytes { fail :private_use }
  name
}

// The bytes that the name stands for are UTF-8.
pub spec fn stands_for_utf8(name: Str) -> Bool { system.raw_name_bytes(name).utf8() is not none }

// The name is the NFC form of the very bytes that the file system has for the file's stem.
pub spec fn is_named_after(name: Text, path: Str) -> Bool {
  system.raw_name_bytes(stem(path)).utf8() is some(real) and name == unicode.nfc(real)
}

expect from_path("stations/新宿.wav") == "新宿"
expect from_path("times/9.30.WAV") == "9.30"
expect from_path("take.2/desu") == "desu"
expect from_path(".wav") == ".wav"
expect from_path("し\u{3099}.wav") == "じ"

expect for_new_fragment(system.decode_file_name("\u{10fe90}/a.\u{10fe90}")) == "a"
expect for_new_fragment(system.decode_file_name("\u{10fe90}.wav")) fails :private_use
expect for_new_fragment(system.decode_file_name(concat(["\u{10fe90}", [0x90]]))) fails :not_utf8
