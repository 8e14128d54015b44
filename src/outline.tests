import ./testing/characters { SoftBreak }

fn depths(text: Str) -> List<Size> { parse(text).filter_map(line => line.block?.depth) }

test depths {
  ""                                   => []
  "a\n  b\n     c\n  d\ne"             => [0, 1, 2, 1, 0]
  "a\n\tb\n\t\tc\nd"                   => [0, 1, 2, 0]
  "  a\n    b\n  c"                    => [0, 1, 0]
  "a\n\u{a0}\u{a0}b"                   => [0, 1]
  "\u{feff}a\n b\nc"                   => [0, 1, 0]
  "a\n    b\n // note\n\n  \n    c"    => [0, 1, 1]
  "// title\ra\r\n b // note\r c\nd\r" => [0, 1, 1, 0]
}

test "the layout around a block is kept apart from its words" {
  block = Placed { depth: 0, form: Form { words: ["a b"], arguments: [] } }
  expect parse("\u{feff} a b \t// c \r\n")[0]
    == Line { before: "\u{feff} ", block, after: " \t// c \r\n" }
}

test "every line that's wrong is reported" {
  bad_indent = "the indentation doesn't line up with any block above"
  problems: List<Problem> = [
    Problem { line: 3, message: bad_indent },
    Problem { line: 4, message: "a ( has no )" },
    Problem { line: 5, message: bad_indent },
  ]
  expect parse("a\n    b\n  c\n    d (\n\te\n") fails refusal and refusal == Refusal { problems }
}

test "soft line breaks are reported along with brackets and indentation, once for each line" {
  expect parse("a\n  \u{c}  b (\n    c\r  d\r\n// \u{b}\u{b}\ne ]\nf [\u{b}") fails refusal
    and refusal.problems.map(problem => problem.line) == [2, 4, 5, 6, 7]
}

table Piece | text: Str {
  word      | "pêho"
  space     | " "
  tab       | "\t"
  literal   | "[a  b]"
  comment   | "//"
  lf        | "\n"
  cr        | "\r"
  mark      | "\u{feff}"
}

test "printing what was parsed gives the same characters" (pieces: List<Piece>) {
  text = pieces.map(piece => piece.text).join("")
  lines = parse(text) catch _ { return }
  expect print(lines) == text
}

type Indent = List<Bool> where it.size <= 3  // A tab is true, and a space is false.

test "blocks nest as a plain tree says, and are refused where it has no place for them" (
  drawn: List<Indent>,
) {
  indents = drawn.map(indent => indent.map(is_tab => if is_tab { "\t" } else { " " }).join(""))

  // Each line that has a place in the tree, as the indentations from its root down to it.
  var paths = List<List<Text>>(), misplaced = List<Int>()
  for at, indent in indents {
    above = paths.last() else []
    extends = above.all(outer => indent.starts_with(outer))
    if extends or above.has(indent) {
      paths.push(above.filter(outer => outer.size < indent.size) + [indent])
    } else {
      misplaced.push(at + 1)
    }
  }

  found = depths(indents.map(indent => "{indent}a\n").join("")) catch refusal {
    expect refusal.problems.map(problem => problem.line) == misplaced
    return
  }

  expect misplaced == []
  expect found == paths.map(path => path.size - 1)
}

test "a tab never equals a space" {
  expect parse(each(" a\n\tb", "\ta\n b", " a\n\t\tb")) fails Refusal { .. }
}

// Layout is copied without being translated, so a letter or a full stop mustn't be taken for it.
test "only spaces, and invisible characters before a block, are set aside as layout" {
  for code in 0..=0xffff {
    c = Char.of(u32(code)) else continue
    if c is '(' | ')' | '[' | ']' | '"' | '\r' | '\n' { continue }

    if SoftBreak.all.any(soft => soft.text == "{c}") {
      expect parse("\n{c}a{c}") fails Refusal { .. }
      continue
    }

    line = parse("\n{c}a{c}")[1]
    layout = if c.is_space() { "{c}" } else { "" }
    is_invisible = unicode.is_default_ignorable(c) and not c.is_unsafe_to_print()
    expect line.before == if is_invisible { "{c}" } else { layout }
    expect line.after == layout
  }
}

// A part of a line, with # where a soft line break may go.
table Spot       | text: Str      | keeps_break: Bool {
  in_words       | "ᐃ#ᑘ"          | false
  after_words    | "a #"          | false
  in_number      | "(1#0)"        | false
  by_number      | "( #-1)"       | false
  in_blank       | "(#)"          | false
  in_block       | "(a ((1) b#))" | false
  inner_number   | "(a (1#))"     | false
  by_name        | "[a]#[b]"      | false
  name           | "[a#]"         | true
  string         | `"\" // #"`    | true
  inner_name     | `(a ["#] b)`   | true
  unclosed       | "[a#b [c]"     | false
  inner_unclosed | "(a [[#[] b)"  | false
  after_bracket  | "[a[b#]"       | true
  before_name    | "[a#][b]"      | true
  before_bracket | `"#[a]"`       | true
}

type Small = Int where 0 <= it < 4

data DrawnLine {
  outdent: Small,
  in_indent: (Small, SoftBreak)?,
  parts: List<(Spot, SoftBreak?)>,
  comment: (Spot, SoftBreak?)?,  // Here nothing is a name or a string.
}

test "just the lines with a soft line break outside a name or a string are refused" (
  drawn: List<DrawnLine>,
) {
  var text = "", depth = -1, problems = List<Problem>()
  for at, line in drawn {
    var written = "", breaks = List<SoftBreak>()
    if not line.parts.is_empty() { depth = max(depth + 1 - line.outdent, 0) }
    written.add("  ".repeat(max(depth, 0)))
    if line.in_indent is some((place, soft)) {
      written.insert(min(place, written.size), soft.text)
      breaks.push(soft)
    }

    for (spot, soft) in line.parts {
      written.add(spot.text.replace("#", soft?.text else ""))
      if soft is some(found) and not spot.keeps_break { breaks.push(found) }
    }

    if line.comment is some((spot, soft)) {
      written.add("// " + spot.text.replace("#", soft?.text else ""))
      if soft is some(found) { breaks.push(found) }
    }

    text.add("{written}\n")
    first = breaks.first() else continue
    message = "this line has a soft line break ({first.code}). Use an ordinary line break."
    problems.push(Problem { line: at + 1, message })
  }

  if problems.is_empty() {
    expect print(parse(text)) == text
  } else {
    expect parse(text) fails refusal and refusal == Refusal { problems }
  }
}

test "the break that's named is the first that counts as outside a name" {
  message = "this line has a soft line break (U+000C). Use an ordinary line break."
  line = each("[\u{c}\u{b}[a]", "[\u{b}] [\u{c}[\u{b}]", "[\u{c}[] \u{b}", "\u{c}[\u{b}[]")
  expect parse(line) fails refusal and refusal == Refusal.at(1, message)
}

// What may come between the start of a name and the next.
table Between | text: Str {
  words       | " ᐃᑘ "
  number      | "(1)"
  block       | "(a (2))"
  string      | `"a"`
  open        | "("
  close       | ")"
  comment     | "// a"
}

test "a name that wasn't closed is refused, however the line before the next one was broken" (
  first: List<Between>,
  breaks: List<(SoftBreak, Between)>,
  last: SoftBreak,
  is_nested: Bool,
) {
  unclosed = "set [a"
    + first.map(part => part.text).join("")
    + breaks.map(((soft, part)) => soft.text + part.text).join("")
  (start, end) = if is_nested { ("f (", ")") } else { ("", "") }
  for ending in ["\n", last.text] {
    expect parse("{start}{unclosed}{ending}set [b] to (2){end}") fails refusal
      and refusal.problems[0].line == 1
  }
}
