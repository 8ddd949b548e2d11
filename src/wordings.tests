fn refusal(line: Int, problem: Problem) -> Malformed { Malformed { line, reason: problem.message } }

fn problem_in(file: [u8]) -> Malformed? {
  _ = decode(file) catch e { return e }
  none
}

test "a wording has words and cells, and brackets separate words" {
  parts = decode(`a:発 第{x}番[{y/a:b}]{z:time}`)["a"].parts
  expect parts == [
    Part { items: [:word("発"), :cell("x", :words("第", "番", none))], is_optional: false },
    Part { items: [:cell("y", :words("", "", "a:b"))], is_optional: true },
    Part { items: [:cell("z", :time)], is_optional: false },
  ]
}

test "names are trimmed and in NFC, and blank lines and comments are skipped" {
  file = "\u{feff}# [\r\n\u{3000}\t\r\n # b: c\n\u{3000}し\u{3099} : #1 9:05\r\nA: x\na: []"
  expect decode(file).keys() == ["じ", "A", "a"]
  expect decode(file)["じ"].parts[0].items == [:word("#1"), :word("9:05")]
  expect decode("").is_empty()
}

test "a line needs a distinct one-word name, a colon and words" {
  expect problem_in(each("a", ": x", "a b: x", "a：x", `{a:time}`, "[a]: x"))
    == refusal(1, :bad_name)
  expect problem_in("じ: x\n\nし\u{3099}: y\nz") == refusal(3, :repeated_name)
  expect problem_in("#\na:\u{3000}") == refusal(2, :no_words)
}

test "any other use of brackets is malformed" {
  body = each("[", "]", "][", "[a", "[a]]", "[[a]]", "[a [b] c]", "[a] [b", "a]b[c]")
  expect problem_in("a: {body}") == refusal(1, :bad_brackets)
}

test "any other use of braces is malformed" {
  body = each(
    `{`,
    `}`,
    `{}`,
    `}a{`,
    `{a{`,
    `}a}`,
    `{{a}}`,
    `{a}{b}`,
    `{a}}`,
    `{a b}`,
    `{ a }`,
    `{a/}`,
    `{/a}`,
    `{a/b c}`,
    `{a/{b}}`,
    `{a/[b]}`,
    `{:time}`,
    `{a:}`,
    `{a:date}`,
    `{a:Time}`,
    `{a:time/b}`,
  )

  expect problem_in("a: {body}") == refusal(1, :bad_braces)
  expect problem_in(each(`a: {b:time}発`, `a: 約{b:time}`)) == refusal(1, :attached_time)
}

fn filled(body: Str, a: Str, b: Str = "") -> Filled {
  decode("name: {body}")["name"].fill(Map.of_pairs([("a", Text(a)), ("b", Text(b))]))
}

test "text is attached to each of a cell's words, and not to what goes between them" {
  expect filled(`第{a/と}番線`, "3\t12\n5")
    == Filled { words: ["第3番線", "と", "第12番線", "と", "第5番線"] }
  expect filled(`{a/と} +{b}`, "3", "200 5") == Filled { words: ["3", "+200", "+5"] }
  expect filled(`{a}`, `[{b}] ]`) == Filled { words: [`[{b}]`, "]"] }
  expect filled("\{a}\u{3099}", "し") == Filled { words: ["じ"] }
}

test "a part in brackets is left out, unchecked, if any of its cells is empty" {
  body = `x[{a:time} y {b}]z [w]`
  expect filled(body, "9:05", "v") == Filled { words: ["x", "9時", "5分", "y", "v", "z", "w"] }
  expect filled(body, each("9:05", "never", "")) == Filled { words: ["x", "z", "w"] }
  expect filled(body, "", "v") == Filled { words: ["x", "z", "w"] }
}

test "each fault is given once, and the other words are kept" {
  expect filled(`x {a:time} {b} {b:time} [y {b} {c}] {c} {a:time} z`, "9:60") == Filled {
    words: ["x", "z"],
    faults: ["its b is empty", `its a, "9:60", isn't a time`, `there's no column "c"`],
  }

  expect filled(`x [{b} {c}]`, "").faults == [`there's no column "c"`]
}
