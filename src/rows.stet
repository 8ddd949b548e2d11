// Reads a timetable's CSV file.
import csv
import ./text_file { Malformed }

const spaces = ascii_set(" \t")

// The cells are trimmed, and include the id and the wording.
pub data Row { line: Int, id: Text, wording: Text, cells: Map<Text, Text> }

pub fn decode(file: [u8]) -> List<Row> fails Malformed {
  text_file.decode(file, text => parse(text))
}

fn parse(text: Str) -> List<Row> fails Malformed {
  strict = csv.repair(text, ',', csv.Leniency { trim_around_quotes: true })
  var reader = csv.reader(strict, ',')
  header = next_cells(edit reader) else fail Malformed { line: 1, reason: "there's no header" }
  check_header(header, reader.line)

  var rows = List<Row>()
  while next_cells(edit reader) is some(cells) { rows.push(make_row(header, cells, reader.line)) }

  rows
}

// Returns the next row that isn't wholly empty.
fn next_cells(edit reader: csv.Reader) -> List<Text>? fails Malformed {
  loop {
    has_row = reader.next() catch e {
      check_quotes(reader)  // A ditto mark among the cells so far may have caused this.
      fail Malformed { line: e.line, reason: "{e.kind.message()}" }
    }

    if not has_row { return none }
    check_quotes(reader)
    cells: List<Text> = reader.row.map(cell => text_file.trim(cell))
    if cells.any(cell => not cell.is_empty()) { return cells }
  }
}

// A lone quote opens a cell that swallows what follows, up to the next quote. Only a quoted cell
// can hold a line break, and by now a full-width space is a plain one.
fn check_quotes(reader: csv.Reader) fails Malformed {
  for cell in reader.row {
    (first_line, some(_)) = cell.cut('\n') else continue
    start = first_line.trim_suffix("\r").trim_chars(spaces)
    if start.is_empty() or start.starts_with(",") {
      fail Malformed {
        line: reader.line,
        reason: "a quote runs over a line break, and may be a ditto mark",
      }
    }
  }
}

fn check_header(header: [Text], line: Int) fails Malformed {
  var seen = Set<Text>()
  for column in header {
    if column.is_empty() { continue }  // No wording can ask for it.
    if seen.has(column) {
      fail Malformed { line, reason: "two columns are called \"{column}\"" }
    }

    seen.add(column)
  }

  for column in ["id", "wording"] {
    if not seen.has(column) {
      fail Malformed { line, reason: "there's no column \"{column}\"" }
    }
  }
}

fn make_row(header: [Text], values: [Text], line: Int) -> Row fails Malformed {
  if values.size != header.size {
    fail Malformed {
      line,
      reason: "the row has {values.size.with_noun("cell", "cells")}, and the header has {header.size}",
    }
  }

  var cells = Map<Text, Text>()
  for at, column in header { cells[column] = values[at] }
  Row {
    line,
    id: cells.get("id") else panic("the header was checked"),
    wording: cells.get("wording") else panic("the header was checked"),
    cells,
  }
}
