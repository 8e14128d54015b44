import ./glossary_file
import ./testing/characters { Ending, SoftBreak }

const sample: Str = embed "../examples/glossary.csv"

fn in_roman(lesson: Str) -> Text {
  translate(glossary_file.parse(sample), :english, Column { wording: :roman }, lesson)
}

test "a line with no block gets no added line" {
  lesson = each("", "\n", "\u{feff}", " \r\n\t", "// start", "  // start\r\r")
  expect in_roman(lesson) == lesson
}

test "a last line with no ending borrows that of the line before, whatever is on it" {
  (above, ending) = (each(" ", "// a"), each(Ending.all).text)
  expect in_roman("start\r\n{above}{ending}jump")
    == "mâcihtâ\r\n// start\r\n{above}{ending}kwâskohti{ending}// jump"
  expect in_roman("{ending}jump ") == "{ending}kwâskohti {ending}// jump"
}

test "invisible characters are repeated from a block, but not from its indentation" {
  expect in_roman("\u{feff}\t\u{200b}\u{a0}\u{2060}ju\u{ad}mp \u{200b}\u{2003}// a")
    == "\u{feff}\t\u{200b}\u{a0}\u{2060}kwâskohti\u{2003}// a\n\t\u{a0}// ju\u{ad}mp \u{200b}"
}

test "a soft line break in a name or a string is refused, since a comment can't have one" {
  soft = each(SoftBreak.all)
  message = "this line has a soft line break ({soft.code}) in a name or a string,"
    + " which can't go in a comment. Remove it, or leave out --show-original."
  lesson =
    "start\n  move \"a{soft.text}jump\" steps\n\n  move (move [{soft.text}\u{b}] steps) steps"
  expect in_roman(lesson) fails refusal
    and refusal.problems == [Problem { line: 2, message }, Problem { line: 4, message }]
}

test "a lesson that can't be translated is refused for that alone" {
  lesson = "move [\u{b}] steps\n" + each("hop", "stop", "jump (", "jump // \u{c}")
  glossary = glossary_file.parse(sample)
  expect translation.translate(glossary, :english, Column { wording: :roman }, lesson) fails plain
    and in_roman(lesson) fails refusal
    and refusal == plain
}

// `shown` is what an added line repeats of it.
table Margin | text: Str  | shown: Str {
  space      | " "        | " "
  tab        | "\t"       | "\t"
  wide       | "\u{2003}" | "\u{2003}"
  mark       | "\u{feff}" | ""
  zero_width | "\u{200b}" | ""
}

table Typed | english: Str                    | roman: Str {
  plain     | "jump"                          | "kwâskohti"
  spaced    | "move\t( move[a]  steps )steps" | "([a] tahkoskê) tahkoskê"
  slashes   | `set [//] to "\" // "`          | `"\" // " astâ [//]`
}

table Remark | text: Str {
  nothing    | ""
  spaces     | " \u{a0}"
  touching   | "//"
  comment    | "\t// jump "
}

test "a handout is the translation, with a break and an original after each block's line" (
  margin: List<Margin>,
  drawn: List<(Ending, Typed?, Remark)>,
) {
  // The space keeps a blank line's LF apart from a CR above it.
  indent = margin.map(each => each.text).join("") + " "
  shown = margin.map(each => each.shown).join("") + " "
  var lesson = "", translated = "", expected = ""
  for at, (above, typed, remark) in drawn {
    start = if at == 0 { indent } else { above.text + indent }
    lesson.add(start + (typed?.english else "") + remark.text)

    line = start + (typed?.roman else "") + remark.text
    translated.add(line)
    expected.add(line)

    block = typed else continue
    ending: Ending = if at + 1 < drawn.size {
      drawn[at + 1].0
    } else if at > 0 {
      above
    } else {
      :lf
    }

    expected.add("{ending.text}{shown}// {block.english}")
  }

  glossary = glossary_file.parse(sample)
  expect translation.translate(glossary, :english, Column { wording: :roman }, lesson) == translated
  expect in_roman(lesson) == expected
}
