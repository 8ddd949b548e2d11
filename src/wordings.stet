// The wordings, which say how a row's cells become an announcement.
import ./names
import ./spoken_time
import ./text_file { Malformed }

pub type Wording { parts: List<Part> }

// An optional part is one that's in brackets.
data Part { items: List<Item>, is_optional: Bool }

type Item = word(Text) | cell(column: Text, Form)

type Form = words(prefix: Text, suffix: Text, between: Text?) | time

// A wording's words for one row, and each reason that it had to leave some out.
pub data Filled { words: List<Text> = [], faults: List<Text> = [] }

table Problem   | message: Str {
  bad_name      | "expected a one-word name and a colon"
  repeated_name | "an earlier wording has the same name"
  no_words      | "the wording has no words"
  bad_brackets  | "brackets have to be in pairs, and can't nest"
  bad_braces    | `expected one {column}, {column/WORD} or {column:time} in a word`
  attached_time | "no text can be attached to a time"
}

const braces = ascii_set(`{}`)
const reserved = ascii_set(`{}[]`)

pub fn Wording.fill(self, cells: Map<Text, Text>) -> Filled {
  var filled = Filled {}
  for part in @parts {
    var has_cells = true
    for item in part.items {
      :cell(column, _) = item else continue
      if not cells.has(column) {
        filled.faults.push_unique("there's no column \"{column}\"")
        has_cells = false
      } else if cells[column].is_empty() {
        if not part.is_optional { filled.faults.push_unique("its {column} is empty") }
        has_cells = false
      }
    }

    if part.is_optional and not has_cells { continue }
    for item in part.items {
      match item {
        :word(word) => filled.words.push(word)
        :cell(column, form) => if cells.get(column) is some(cell) and not cell.is_empty() {
          filled.add_cell(column, cell, form)
        }
      }
    }
  }

  filled
}

fn Filled.add_cell(edit self, column: Str, cell: Str, form: Form) {
  match form {
    :words(prefix, suffix, between) => for at, word in text_file.words(cell) {
      if at > 0 and between is some(joiner) { @words.push(joiner) }
      @words.push(names.normalized("{prefix}{word}{suffix}"))  // A mark may have met its kana.
    }
    :time => if spoken_time.words(cell) is some(words) {
      @words.append(words)
    } else {
      @faults.push_unique("its {column}, \"{cell}\", isn't a time")
    }
  }
}

pub fn decode(file: [u8]) -> Map<Text, Wording> fails Malformed {
  text_file.decode(file, text => parse(text))
}

fn parse(text: Str) -> Map<Text, Wording> fails Malformed {
  var wordings = Map<Text, Wording>()
  for at, line in text.lines() {
    add_line(edit wordings, text_file.trim(line)) catch problem {
      fail Malformed { line: at + 1, reason: problem.message }
    }
  }

  wordings
}

fn add_line(edit wordings: Map<Text, Wording>, line: Str) fails Problem {
  if line.is_empty() or line.starts_with("#") { return }
  (head, some(body)) = line.cut(':') else fail :bad_name
  [name] = text_file.words(head) else fail :bad_name
  if name.bytes.find_in(reserved) is not none { fail :bad_name }
  if wordings.has(name) { fail :repeated_name }
  if body.is_empty() { fail :no_words }
  wordings[name] = parse_wording(body)
}

fn parse_wording(body: Str) -> Wording fails Problem {
  (start, rest) = body.cut('[')
  var parts: List<Part> = [parse_part(start, false)]
  if rest is some(bracketed) {
    for piece in bracketed.split('[') {
      (inside, some(after)) = piece.cut(']') else fail :bad_brackets
      parts.push(parse_part(inside, true))
      parts.push(parse_part(after, false))
    }
  }

  Wording { parts }
}

fn parse_part(text: Str, is_optional: Bool) -> Part fails Problem {
  if text.has(']') { fail :bad_brackets }
  Part { items: text_file.words(text).map(word => parse_item(word)), is_optional }
}

fn parse_item(word: Str) -> Item fails Problem {
  pieces = word.split_in(braces)
  if pieces.size == 1 { return :word(word) }
  [prefix, inside, suffix] = pieces else fail :bad_braces
  if word != "{prefix}\{{inside}}{suffix}" { fail :bad_braces }

  column = inside.cut_in(ascii_set("/:")).0
  if column.is_empty() { fail :bad_braces }
  ending = inside.trim_prefix(column)
  if ending.is_empty() { return :cell(column, :words(prefix, suffix, none)) }
  if ending.strip_prefix("/") is some(between) and not between.is_empty() {
    return :cell(column, :words(prefix, suffix, between))
  }

  if ending != ":time" { fail :bad_braces }
  if not (prefix.is_empty() and suffix.is_empty()) { fail :attached_time }
  :cell(column, :time)
}
