fn depths(text: Str) -> List<Size> { parse(text).filter_map(line => line.block?.depth) }

test depths {
  ""                                   => []
  "a\n  b\n     c\n  d\ne"             => [0, 1, 2, 1, 0]
  "a\n\tb\n\t\tc\nd"                   => [0, 1, 2, 0]
  "  a\n    b\n  c"                    => [0, 1, 0]
  "a\n\u{a0}\u{a0}b"                   => [0, 1]
  "\u{feff}a\n b\nc"                   => [0, 1, 0]
  "a\n    b\n // note\n\n  \n    c"    => [0, 1, 1]
  "// title\ra\r\n b // note\r c\nd\r" => [0, 1, 1, 0]
}

test "the layout around a block is kept apart from its words" {
  block = Placed { depth: 0, form: Form { words: ["a b"], arguments: [] } }
  expect parse("\u{feff} a b \t// c \r\n")[0]
    == Line { before: "\u{feff} ", block, after: " \t// c \r\n" }
}

test "every line that's wrong is reported" {
  bad_indent = "the indentation doesn't line up with any block above"
  problems: List<Problem> = [
    Problem { line: 3, message: bad_indent },
    Problem { line: 4, message: "a ( has no )" },
    Problem { line: 5, message: bad_indent },
  ]
  expect parse("a\n    b\n  c\n    d (\n\te\n") fails refusal and refusal == Refusal { problems }
}

table Piece | text: Str {
  word      | "pêho"
  space     | " "
  tab       | "\t"
  literal   | "[a  b]"
  comment   | "//"
  lf        | "\n"
  cr        | "\r"
  mark      | "\u{feff}"
}

test "printing what was parsed gives the same characters" (pieces: List<Piece>) {
  text = pieces.map(piece => piece.text).join("")
  lines = parse(text) catch _ { return }
  expect print(lines) == text
}
