fn refusal(line: Int, problem: Problem) -> Malformed { Malformed { line, reason: problem.message } }

fn problem_in(file: [u8]) -> Malformed? {
  _ = decode(file) catch e { return e }
  none
}

test "a wording has words and cells, and brackets separate words" {
  parts = decode(`a:発 第{x}番[{y/a:b}]{z:time}`)["a"].parts
  expect parts == [
    Part { items: [:word("発"), :cell("x", :words("第", "番", none))], is_optional: false },
    Part { items: [:cell("y", :words("", "", "a:b"))], is_optional: true },
    Part { items: [:cell("z", :time)], is_optional: false },
  ]
}

test "names are trimmed and in NFC, and blank lines and comments are skipped" {
  file = "\u{feff}# [\r\n\u{3000}\t\r\n # b: c\n\u{3000}し\u{3099} : #1 9:05\r\nA: x\na: []"
  expect decode(file).keys() == ["じ", "A", "a"]
  expect decode(file)["じ"].parts[0].items == [:word("#1"), :word("9:05")]
  expect decode("").is_empty()
}

test "a line needs a distinct one-word name, a colon and words" {
  expect problem_in(each("a", ": x", "a b: x", "a：x", `{a:time}`, "[a]: x"))
    == refusal(1, :bad_name)
  expect problem_in("じ: x\n\nし\u{3099}: y\nz") == refusal(3, :repeated_name)
  expect problem_in("#\na:\u{3000}") == refusal(2, :no_words)
}

test "any other use of brackets is malformed" {
  body = each("[", "]", "][", "[a", "[a]]", "[[a]]", "[a [b] c]", "[a] [b", "a]b[c]")
  expect problem_in("a: {body}") == refusal(1, :bad_brackets)
}

test "any other use of braces is malformed" {
  body = each(
    `{`,
    `}`,
    `{}`,
    `}a{`,
    `{a{`,
    `}a}`,
    `{{a}}`,
    `{a}{b}`,
    `{a}}`,
    `{a b}`,
    `{ a }`,
    `{a/}`,
    `{/a}`,
    `{a/b c}`,
    `{a/{b}}`,
    `{a/[b]}`,
    `{:time}`,
    `{a:}`,
    `{a:date}`,
    `{a:Time}`,
    `{a:time/b}`,
  )

  expect problem_in("a: {body}") == refusal(1, :bad_braces)
  expect problem_in(each(`a: {b:time}発`, `a: 約{b:time}`)) == refusal(1, :attached_time)
}
