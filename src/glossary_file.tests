const sample: Str = embed "../examples/glossary.csv"
const titles = "syllabics,roman,english\n"

fn complaints(text: Str) -> List<Text> {
  _ = parse(text) catch refusal {
    return refusal.problems.map(problem => "{problem.line}: {problem.message}")
  }

  []
}

test "a phrase finds each block that has it, in its own wording only" {
  glossary = parse(sample)
  expect glossary.entries.size == 9
  expect glossary.readings(:english, ["move", "steps"]) == [2]
  expect glossary.readings(:roman, ["move", "steps"]) == []
  expect glossary.readings(:syllabics, ["ᓇᑮ"]) == [7, 8]
  expect glossary.entries[6].first_spelling(:syllabics) is none
}

test "a spreadsheet's export is read, with its notes and empty rows" {
  rows = "\u{feff}Roman ||English|Syllabics|\r\n|a heading|||\r\n\r\nêkwa||\"and, then\"| |\r\n"
  glossary = parse(rows.replace("|", each(",", ";", "\t")))
  [entry] = glossary.entries else panic("expected one entry")
  expect entry.row == 4
  expect entry.spellings.map(spelling => (spelling.column.wording, spelling.phrase.text()))
    == [(:roman, "êkwa"), (:english, "and, then")]
}

test "the first row has to name each wording once" {
  expect complaints(each("", "roman,english", "syllabics,roman,english,roman"))
    == ["1: the first row has to name the columns syllabics, roman and english, once each"]
}

test "every row that's wrong is reported" {
  rows = [`,{a} {b},{b} {c}`, `a,b,c`, `,b,c {a}`, `,,hello, world`, `a`, `a,b (,c`, `a,"b`]
  expect complaints(titles + rows.join("\n")) == [
    `2: every wording needs the same slots, but roman has {a} {b}, english has {b} {c}`,
    `4: every wording needs the same slots, but roman has none, english has {a}`,
    "5: this row has 4 cells, but the first row has 3",
    "6: this row has 1 cell, but the first row has 3",
    `7: the roman phrase can't be used: it has one of ( ) [ ] ", which lessons use for arguments`,
    "8: a quote isn't closed",
  ]
}

test "a first row that isn't valid CSV is refused for that, and not for its names" {
  expect complaints("syllabics,roman,english,\"notes\nᓇᑮ,nakî,stop,") == ["1: a quote isn't closed"]
  expect complaints("syllabics,roman,english\rᓇᑮ,nakî,stop") == ["1: a CR isn't followed by an LF"]
  expect complaints("\"roman") == ["1: a quote isn't closed"]
}

test "labelled columns may be anywhere, and come after the main ones" {
  row = "roman:b|english|notes: roman|English : b|roman|syllabics|roman:B|roman:a"
  glossary = parse(row.replace("|", each(",", ";", "\t")))
  expect glossary.columns.map(column => column.text())
    == ["english", "roman", "syllabics", "roman:b", "english:b", "roman:B", "roman:a"]
}

test "a labelled column doesn't stand in for a main one" {
  expect complaints("syllabics,roman:macrons,english")
    == ["1: the first row has to name the columns syllabics, roman and english, once each"]
}

test "a label can't be empty, or used twice for a wording" {
  (extra, message) = each(
    ("roman:", "the column roman: needs a label after its colon"),
    ("Roman : \u{200b}", "the column roman: needs a label after its colon"),
    ("roman:â b|ROMAN: a\u{302}  b", "the first row names the column roman:â b twice"),
  )
  row = "\nsyllabics|roman|{extra}|english".replace("|", each(",", ";", "\t"))
  expect complaints(row) == ["2: {message}"]
}

test "a labelled cell follows the same rules as the others, and a message names its column" {
  rows = [`a {,,,b`, `{n} tahkoskē,,{count} tahkoskê,`, `a,,,{n} b`, `{y} a {x},,,{x} b {y}`]
  expect complaints("Roman : macrons," + titles + rows.join("\n")) == [
    `2: the roman:macrons phrase can't be used: its braces don't pair up`,
    `3: every wording needs the same slots, but roman has {count}, roman:macrons has {n}`,
    `4: every wording needs the same slots, but english has {n}, roman:macrons has none`,
  ]
}

test "a block may have one or two titles among its cells" {
  rows = "english,roman,syllabics,notes\nenglish,roman,ᓇᑮ,roman\nsyllabics,english,roman:a,\n"
  expect parse(rows).entries.size == 2
}

test "titles are refused even in columns of notes, and other rows are still reported" {
  rows = "english,roman,syllabics,a,b,c\n,,,roman,english,syllabics\nstop"
  expect complaints(rows) == [
    "2: this row names the columns again. Only the first row may have titles.",
    "3: this row has 1 cell, but the first row has 6",
  ]
}
