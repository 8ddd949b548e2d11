fn summary(file: Str) -> List<Text> {
  decode(file).map(row => "{row.line}:{row.cells.values().join("|")}")
}

fn problem(file: [u8]) -> Text {
  _ = decode(file) catch e { return "{e.line}: {e.reason}" }
  "none"
}

test "cells are found by their columns, trimmed, and in NFC" {
  (mark, end) = (each("", "\u{feff}"), each("\n", "\r\n"))
  [row] = decode("{mark} \"wording\" ,\u{3000}か\u{3099},id{end}a , し\u{3099}\t,1M{each("", end)}")
    else panic("there's one row")
  expect row == Row {
    line: 2,
    id: "1M",
    wording: "a",
    cells: Map.of_pairs([("wording", "a"), ("が", "じ"), ("id", "1M")]),
  }
}

test "a quoted cell may hold commas, quotes and line breaks, and have spaces around it" {
  expect summary("id,wording\n\u{3000}\"a,\"\"b\"\"\"\t, \" c\r\n\nd \"\u{3000}\r\ne,\"\"")
    == ["2:a,\"b\"|c\r\n\nd", "5:e|"]
}

test "wholly empty rows are skipped, however many cells they have" {
  expect summary("\n,\nid,wording\n\n \n,\n\"\",\u{3000},,\n,a\n,,") == ["8:|a"]
  expect summary("id,wording") == []
}

type Spares = Int where 0 <= it <= 3

test "columns with no name may be anywhere, and each needs a cell" (spares: [Spares; 3]) {
  unnamed = each("", " \u{3000}", "\"\"")
  header = "{unnamed},".repeat(spares[0])
    + "id,"
    + "{unnamed},".repeat(spares[1])
    + "wording"
    + ",{unnamed}".repeat(spares[2])
  cells = "x,".repeat(spares[0]) + "1M," + "y,".repeat(spares[1]) + "a" + ",".repeat(spares[2])
  expect decode("{header}\n{cells}").map(row => "{row.id} {row.wording}") == ["1M a"]
  expect problem("{header},\n{cells}").starts_with("2: the row has")
  expect problem("{header},id") == "1: two columns are called \"id\""
}

test "a malformed header is refused" {
  expect problem(each("", "\u{feff}", ",\n")) == "1: there's no header"
  expect problem("\nID,wording") == "2: there's no column \"id\""
  expect problem("id") == "1: there's no column \"wording\""
  expect problem("id,wording,じ, し\u{3099}") == "1: two columns are called \"じ\""
}

test "a malformed row is refused, with its line" {
  start = "id,wording\n\"a\nb\",c\n"
  expect problem("{start}d\n\"") == "4: the row has 1 cell, and the header has 2"
  expect problem("{start}d,\"e\n\",") == "4: the row has 3 cells, and the header has 2"
  expect problem("{start}d,\"e\nf,g\n") == "4: a quote isn't closed"
  expect problem("{start}d,{each("e\"", "\"e\"f", "\"e\" \"f\"", "e\rf")}\ng\n").starts_with("4: ")
}

const ditto = "a quote runs over a line break, and may be a ditto mark"

test "a quoted cell that runs over a line break can't begin with one, or with a comma" {
  cell = "\"{each("", " \t\u{3000}")}{each("\n", "\r\n", "\r\na", ",\n", ",a\"\"\r\nb")}\""
  expect problem("id,wording,{cell}") == "1: {ditto}"
  expect problem("id,wording\n\n{cell},\n") == "3: {ditto}"
  expect problem("id,wording\n\"a\nb\",{cell}\n") == "2: {ditto}"
}

test "a ditto mark is reported ahead of what it leads to, and after an earlier row's problem" {
  start = "id,wording,note\n1,a,b\n\n2,a,\"\n"
  expect problem(start + each("3,\",b\n", "3,\",\"\n", "3,a,\"b\"\n", "3,a,b\n4,\",b\"\n"))
    == "4: {ditto}"
  expect problem("{start}3,a,b\n") == "4: a quote isn't closed"
  expect problem("id,wording\n1\n2,\"\n3,\"\n").starts_with("2: the row has")
}

test "other quoted cells aren't taken for ditto marks" {
  cell = each(", rapid", "\"\"", "\"\"\n", " a,\nb", "\u{a0}\n", "\ra", ",\r")
  expect decode("id,wording\n1,\"{cell}\"\n2,b").map(row => row.id) == ["1", "2"]
}

table Typed    | text: Str {
  word         | "a"
  nothing      | ""
  ditto        | "\""
  padded_ditto | " \" \t\u{3000}"
}

test "every typed row is read, or else the file is refused" (notes: List<[Typed; 2]>) {
  end = each("\n", "\r\n")
  var file = "id,first,wording,last{end}"
  for at, note in notes { file.add("{at},{note[0].text},w,{note[1].text}{end}") }
  rows = decode(file) catch _ {
    expect notes.any(note => note.any(typed => typed.text.has('"')))
    return
  }

  expect rows.map(row => row.id) == List.filled_by(notes.size, at => "{at}")
}

test "bytes that aren't UTF-8 are refused, unless an earlier line is" {
  shift_jis: [u8; 2] = [0x90, 'V']
  expect problem(concat(["id,wording\na,b\n", shift_jis, "\nc"])) == "3: it isn't UTF-8"
  expect problem(concat(["id,wording\na,\"b\n", shift_jis, "\""])) == "3: it isn't UTF-8"
  expect problem(concat(["id,wording\na\n", shift_jis])).starts_with("2: the row has")
}
