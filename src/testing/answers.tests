// Puts the program's answers into forms that tests can compare.
import unicode
import ../audit
import ../columns { Column }
import ../glossary_file
import ../problems { Problem }
import ../translation
import ./characters { invisibles }

pub fn with_lines(problems: [Problem]) -> List<Text> {
  problems.map(problem => "{problem.line}: {problem.message}")
}

// The numbers that follow the word "row".
pub fn rows_named(message: Str) -> List<Int> {
  words = message.words().list()
  List
    .filled_by(words.size - 1, at => if words[at] == "row" { words[at + 1].to_int() } else { none })
    .filter_map(number => number)
}

// The text's lines, without what a reader can't see.
pub fn as_seen(text: Str) -> List<Text> {
  shown = unicode.split_where(text, c => invisibles.chars.has(c)).join("")
  shown.lines().map(line => "{line.trim_end()}")
}

// All that a user sees of a glossary that has this cell: its refusal, or else its gaps and any
// translation. Another block has `rival` in the Roman spelling, and the English has the same slots.
pub fn seen_with_cell(cell: Str, rival: Str) -> List<Text> {
  (slot, argument) = if rival.contains(`{x}`) { (`{x}`, "(1)") } else { ("", "") }
  table_text = "english,roman,syllabics\nf{slot},{cell},{cell}\ng{slot},{rival},ᐅ{slot}"
  glossary = glossary_file.parse(table_text) catch refusal { return with_lines(refusal.problems) }

  gaps = with_lines(audit.problems(glossary)).map(gap => "{gap.cut('"').0}")
  lesson = "g{argument}\nf{argument}"
  there = translation.translate(
    glossary,
    :english,
    Column { wording: :syllabics },
    lesson,
  ) catch _ {
    return gaps
  }

  expect translation.translate(glossary, :syllabics, Column { wording: :english }, there) == lesson
  gaps + as_seen(there)
}
