fn literals(line: Str) -> List<Text> {
  parse(line).0.arguments.filter_map(argument => match argument {
    :literal(text) => some(text)
    :nested(_) => none
  })
}

test "a block is split into words, arguments and a comment" {
  inner = Form { words: ["", " / ", ""], arguments: [:literal("(1)"), :literal("[b]")] }
  (form, comment) = parse("set [a] to ((1) / [b])// (note")
  expect form == Form { words: ["set ", " to ", ""], arguments: [:literal("[a]"), :nested(inner)] }
  expect comment == "// (note"
}

test "a literal keeps every character, even one that's punctuation elsewhere" {
  literal = each(
    `[a // (b" [c]`,
    "[ ᐊᑎᒼ a\u{302} ]",
    `"a // (b] \" \\"`,
    `"\ᐊ"`,
    `""`,
    "(007)",
    "( -1,5 )",
    "(+.5)",
    "()",
    "( )",
  )
  expect literals("say {literal}{literal}-wâw") == [literal, literal]
}

test "anything else in parentheses is a block" {
  words = each("x", "-", ".", "1 2", "1+2", "-+1", "10 ^")
  expect parse("({words})").0.arguments == [:nested(Form { words: [words], arguments: [] })]
}

test "brackets and quotes have to pair up" {
  expect parse("a (b") fails Mistake.unclosed_block
  expect parse("a (1") fails Mistake.unclosed_block
  expect parse("a (b // c)") fails Mistake.unclosed_block
  expect parse("a [b") fails Mistake.unclosed_name
  expect parse(each(`a "b`, `a "b\"`, `a "b\`)) fails Mistake.unclosed_string
  expect parse("a b)") fails Mistake.unopened_block
  expect parse("a (b])") fails Mistake.unopened_name
}

test "deep nesting is read up to the limit, and then refused" {
  expect parse("a (".repeat(999) + "b" + ")".repeat(999)) succeeds
  expect parse("a (".repeat(1000) + "b" + ")".repeat(1000)) fails Mistake.too_deep
}

table Piece | text: Str {
  word      | "ᐃᑘ"
  space     | " "
  digit     | "1"
  slash     | "/"
  backslash | "\\"
  quote     | "\""
  open      | "("
  close     | ")"
  name      | "[a]"
  block     | "(b (2))"
}

test "printing what was parsed gives the same characters" (pieces: List<Piece>) {
  line = pieces.map(piece => piece.text).join("")
  (form, comment) = parse(line) catch _ { return }
  var printed = ""
  form.print(edit printed)
  expect printed + comment == line
}
