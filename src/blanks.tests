// An invisible character changes no answer, wherever it is in a cell, a title or a lesson.
import ./audit
import ./columns { Column }
import ./glossary_file
import ./outline
import ./testing/answers { as_seen, seen_with_cell, with_lines }
import ./testing/characters { disguises }
import ./translation

test "a cell is accepted, checked and written as it looks" {
  cell =
    each("", "  ", " a  b ", "ka\u{302}", "ᐃᑘ", ` {x}-wâw`, `{x}{x}`, `{}`, " -1 ", "a//b", "a/")
  for disguised in disguises(cell) {
    expect seen_with_cell(disguised, cell) == seen_with_cell(cell, cell)
  }
}

test "a lesson's words and indentation are read as they look" {
  glossary = glossary_file.parse("english,roman,syllabics\ngo on,kâ ᐅ,\nsay \{x},\{x} itwê,")
  for lesson in disguises("go on\n  say ( go on )\n \n    go on \n  go on\ngo on") {
    expect outline.parse(lesson).filter_map(line => line.block?.depth) == [0, 1, 2, 1, 0]
    expect as_seen(translation.translate(glossary, :english, Column { wording: :roman }, lesson))
      == ["kâ ᐅ", "  (kâ ᐅ) itwê", "", "    kâ ᐅ", "  kâ ᐅ", "kâ ᐅ"]
  }
}

fn seen_with_titles(titles: Str) -> List<Text> {
  glossary = glossary_file.parse("{titles}\nstop,nakî,ᓇᑮ,naki\npause,naki,ᓇᑭ,") catch refusal {
    return with_lines(refusal.problems)
  }

  glossary.columns.map(column => column.text()) + audit.problems(glossary).map(gap => gap.message)
}

test "a first row is accepted or refused as it looks" {
  last = each(" Roman : a b ", "roman", "roman:", "romn:a", "notes: roman", "")
  titles = "english, Roman ,syllabics,{last}"
  for disguised in disguises(titles) {
    expect seen_with_titles(disguised) == seen_with_titles(titles)
  }
}
