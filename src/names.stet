// What fragments are called.
import system
import unicode

// A kana such as じ may be one character, or し and a voicing mark. File names and keyboards
// differ.
pub fn normalized(name: Str) -> Text { unicode.nfc(name) }

pub fn all_normalized(names: [Text]) -> List<Text> {
  claim result.size == names.size
  claim every at, name in names { result[at] == unicode.nfc(name) }

  names.map(name => normalized(name))
}

// The names that `say` looks for if it's given these words. The system escapes a few private-use
// characters in an argument, and an older bank may have a name with those escapes.
pub fn as_arguments(words: [Text]) -> List<Text> {
  all_normalized(words.map(word => system.decode_file_name(word.bytes)))
}

// A name from the command line is always valid text, because any other bytes in it are escaped.
pub fn is_utf8(name: Str) -> Bool { system.raw_name_bytes(name).utf8() is not none }

// The system escapes a byte as a character from U+10FE80 to U+10FEFF, so it escapes those too.
pub fn has_escapes(name: Str) -> Bool { system.raw_name_bytes(name) != name.bytes }

// The path is a folder, if any, then a name from `start` to `dot`, and then one extension.
pub spec fn has_name_at(path: [u8], start: Int, dot: Int) -> Bool {
  0 <= start < dot < path.size
    and (start == 0 or path[start - 1] == '/')
    and path[dot] == '.'
    and every at in start..path.size { path[at] != '/' and (at <= dot or path[at] != '.') }
}

// A file's name, without the folder or the extension.
pub fn stem(path: Str) -> Str {
  claim every start: Size, dot: Size {
    if has_name_at(path.bytes, start, dot) { result.bytes == path.bytes[start..dot] }
  }

  file_name = if path.find_last('/') is some(slash) { path[slash + 1..] } else { path }
  if file_name.find_last('.') is some(dot) and dot > 0 { return file_name[..dot] }
  file_name
}

// A recording is named after its file.
pub fn from_path(path: Str) -> Text {
  claim result == unicode.nfc(stem(path))

  normalized(stem(path))
}

// The name is the NFC form of the very bytes that the file system has for the file's stem.
pub spec fn is_named_after(name: Text, path: Str) -> Bool {
  system.raw_name_bytes(stem(path)).utf8() is some(real) and name == unicode.nfc(real)
}

expect from_path("stations/新宿.wav") == "新宿"
expect from_path("times/9.30.WAV") == "9.30"
expect from_path("take.2/desu") == "desu"
expect from_path(".wav") == ".wav"
expect from_path("し\u{3099}.wav") == "じ"
