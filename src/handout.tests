import ./glossary_file

const sample: Str = embed "../examples/glossary.csv"

fn in_roman(lesson: Str) -> Text {
  translate(glossary_file.parse(sample), :english, Column { wording: :roman }, lesson)
}

test "a line with no block gets no added line" {
  lesson = each("", "\n", "\u{feff}", " \r\n\t", "// start", "  // start\r\r")
  expect in_roman(lesson) == lesson
}

test "a last line with no ending borrows that of the line before, whatever is on it" {
  (above, ending) = (each(" ", "// a"), each("\n", "\r\n", "\r"))
  expect in_roman("start\r\n{above}{ending}jump")
    == "mâcihtâ\r\n// start\r\n{above}{ending}kwâskohti{ending}// jump"
  expect in_roman("{ending}jump ") == "{ending}kwâskohti {ending}// jump"
}

test "invisible characters are repeated from a block, but not from its indentation" {
  expect in_roman("\u{feff}\t\u{200b}\u{a0}\u{2060}ju\u{ad}mp \u{200b}\u{2003}// a")
    == "\u{feff}\t\u{200b}\u{a0}\u{2060}kwâskohti\u{2003}// a\n\t\u{a0}// ju\u{ad}mp \u{200b}"
}
