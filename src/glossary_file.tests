import ./audit
import ./testing/answers { rows_named, with_lines }
import ./testing/sheets { Separator, Six, Three, as_pasted, csv_row, orders }
import ./translation

const sample: Str = embed "../examples/glossary.csv"
const titles = "syllabics,roman,english\n"

fn complaints(text: Str) -> List<Text> {
  _ = parse(text) catch refusal { return with_lines(refusal.problems) }
  []
}

test "a phrase finds each block that has it, in its own wording only" {
  glossary = parse(sample)
  expect glossary.entries.size == 9
  expect glossary.readings(:english, ["move", "steps"]) == [2]
  expect glossary.readings(:roman, ["move", "steps"]) == []
  expect glossary.readings(:syllabics, ["ᓇᑮ"]) == [7, 8]
  expect glossary.entries[6].first_spelling(:syllabics) is none
}

test "a spreadsheet's export is read, with its notes and empty rows" {
  rows = "\u{feff}Roman ||English|Syllabics|\r\n|a heading|||\r\n\r\nêkwa||\"and, then\"| |\r\n"
  glossary = parse(rows.replace("|", each(Separator.all).text))
  [entry] = glossary.entries else panic("expected one entry")
  expect entry.row == 4
  expect entry.spellings.map(spelling => (spelling.column.wording, spelling.phrase.text()))
    == [(:roman, "êkwa"), (:english, "and, then")]
}

test "the first row has to name each wording once" {
  expect complaints(each("", "roman,english", "syllabics,roman,english,roman"))
    == ["1: the first row has to name the columns syllabics, roman and english, once each"]
}

test "every row that's wrong is reported" {
  rows = [`,{a} {b},{b} {c}`, `a,b,c`, `,b,c {a}`, `,,hello, world`, `a`, `a,b (,c`, `a,"b`]
  expect complaints(titles + rows.join("\n")) == [
    `2: every wording needs the same slots, but roman has {a} {b}, english has {b} {c}`,
    `4: every wording needs the same slots, but roman has none, english has {a}`,
    "5: this row has 4 cells, but the first row has 3",
    "6: this row has 1 cell, but the first row has 3",
    `7: the roman phrase can't be used: it has one of ( ) [ ] ", which lessons use for arguments`,
    "8: a quote isn't closed",
  ]
}

test "a first row that isn't valid CSV is refused for that, and not for its names" {
  expect complaints("syllabics,roman,english,\"notes\nᓇᑮ,nakî,stop,") == ["1: a quote isn't closed"]
  expect complaints("syllabics,roman,english\rᓇᑮ,nakî,stop") == ["1: a CR isn't followed by an LF"]
  expect complaints("\"roman") == ["1: a quote isn't closed"]
}

test "labelled columns may be anywhere, and come after the main ones" {
  row = "roman:b|english|notes: roman|English : b|roman|syllabics|roman:B|roman:a"
  glossary = parse(row.replace("|", each(Separator.all).text))
  expect glossary.columns.map(column => column.text())
    == ["english", "roman", "syllabics", "roman:b", "english:b", "roman:B", "roman:a"]
}

test "a labelled column doesn't stand in for a main one" {
  expect complaints("syllabics,roman:macrons,english")
    == ["1: the first row has to name the columns syllabics, roman and english, once each"]
}

test "a label can't be empty, or used twice for a wording" {
  (extra, message) = each(
    ("roman:", "the column roman: needs a label after its colon"),
    ("Roman : \u{200b}", "the column roman: needs a label after its colon"),
    ("roman:â b|ROMAN: a\u{302}  b", "the first row names the column roman:â b twice"),
  )
  row = "\nsyllabics|roman|{extra}|english".replace("|", each(Separator.all).text)
  expect complaints(row) == ["2: {message}"]
}

test "a labelled cell follows the same rules as the others, and a message names its column" {
  rows = [`a {,,,b`, `{n} tahkoskē,,{count} tahkoskê,`, `a,,,{n} b`, `{y} a {x},,,{x} b {y}`]
  expect complaints("Roman : macrons," + titles + rows.join("\n")) == [
    `2: the roman:macrons phrase can't be used: its braces don't pair up`,
    `3: every wording needs the same slots, but roman has {count}, roman:macrons has {n}`,
    `4: every wording needs the same slots, but english has {n}, roman:macrons has none`,
  ]
}

test "a block may have one or two titles among its cells" {
  rows = "english,roman,syllabics,notes\nenglish,roman,ᓇᑮ,roman\nsyllabics,english,roman:a,\n"
  expect parse(rows).entries.size == 2
}

test "titles are refused even in columns of notes, and other rows are still reported" {
  rows = "english,roman,syllabics,a,b,c\n,,,roman,english,syllabics\nstop"
  expect complaints(rows) == [
    "2: this row names the columns again. Only the first row may have titles.",
    "3: this row has 1 cell, but the first row has 6",
  ]
}

type RowKind = empty_line | no_phrases | complete | faulty

table Fault   | roman: Str {
  missing     | ""
  shared      | "TODO"
  bad_phrase  | "a ("
  other_slots | `a {x}`
  extra_cell  | "a"
}

// Line breaks that go in a row's note, and after its English phrase.
table Filler | text: Str {
  nothing    | ""
  lf         | "\n"
  crlf       | "\r\n"
  empty_line | "\n\n"
  cr         | "\r\r\n"
  soft       | "\u{b}\u{2028}"
}

test "every message that points into the glossary gives the spreadsheet's row" (
  sheet: sheets.Sheet,
  blank_lines: Three,
  drawn: List<(RowKind, Filler)>,
  fault: Fault,
) {
  var text = if sheet.is_from_windows { "\u{feff}" } else { "" }, faulty = List<Int>()
  ending = if sheet.is_from_windows { "\r\n" } else { "\n" }
  text.add(ending.repeat(blank_lines) + csv_row(sheet, ["syllabics", "roman", "english"], "a\nb"))
  for at, (kind, filler) in drawn + [(:faulty, :lf), (:faulty, :nothing)] {
    row = blank_lines + 2 + at
    (english, note) = ("do{row}{filler.text}", "\"{filler.text},;{filler.text}")
    if kind is :faulty { faulty.push(row) }
    if kind is :faulty and fault is :extra_cell { text.add(sheet.separator.text) }
    text.add(match kind {
      :empty_line => ending
      :no_phrases => csv_row(sheet, ["", "", filler.text], note)
      :complete => csv_row(sheet, ["ᐅ{row}", "a{row}", english], note)
      :faulty => csv_row(sheet, ["ᐅ{row}", fault.roman, english], note)
    })
  }

  if fault is not :missing | :shared {
    expect parse(text) fails refusal and refusal.problems.map(problem => problem.line) == faulty
    return
  }

  glossary = parse(text)
  groups: List<List<Int>> = if fault is :shared { [faulty] } else { faulty.map(row => [row]) }
  expect audit.problems(glossary).map(gap => (gap.line, rows_named(gap.message)))
    == groups.map(rows => (rows[0], rows))

  for rows in groups {
    expect translation.translate(
      glossary,
      :english,
      Column { wording: :roman },
      "do{rows[0]}",
    ) fails refusal
      and refusal.problems is [problem]
      and rows_named(problem.message) == rows.first_items(3)
  }
}

// `names` is the main column that a cell would name if it were a title.
table Title | text: Str                | names: Wording? {
  syllabics | "syllabics"              | :syllabics
  roman     | " Roman"                 | :roman
  english   | "\u{feff}ENG\u{ad}LISH " | :english
  labelled  | "roman:a"                | none
  longer    | "english words"          | none
  empty     | ""                       | none
}

// A row has each wording's own title, unless it's replaced, and any others before and after them.
data TitledRow { before: List<Title>, replaced: (Three, Title)?, order: Six, after: Title? }

test "just the rows that name all three main columns are refused as titles" (
  sheet: sheets.Sheet,
  drawn: List<TitledRow>,
) {
  separator = sheet.separator.text
  var text = "notes,more,\"on two\nlines\",".replace(",", separator)
    + csv_row(sheet, ["syllabics", "roman", "english"], "notes")
  var expected = List<Int>()
  for at, row in drawn {
    var main = orders[row.order].map(place => Title.all[place])
    if row.replaced is some((place, title)) { main[place] = title }
    var cells = row.before + main
    if row.after is some(title) { cells.push(title) }

    text.add(cells.map(title => title.text).join(separator) + "\n")
    if Wording.all.all(wording => cells.any(title => title.names == wording)) {
      expected.push(at + 2)
    }
  }

  _ = parse(text) catch refusal {
    message = "this row names the columns again. Only the first row may have titles."
    expect refusal.problems.filter(each => each.message == message).map(each => each.line)
      == expected
    return
  }

  expect expected == []
}

test "a glossary is never read with the titles of one that it was joined to" (
  joined: [sheets.Sheet; 2],
) {
  text = joined
    .map(sheet => {
      csv_row(sheet, as_pasted(sheet, ["syllabics", "roman", "english"]), "notes")
        + csv_row(sheet, ["ᓇᑮ", "nakî", "stop"], "a")
    })
    .join("")
  expect parse(text) fails refusal and refusal.problems[0].line == 3
}

table Damage   | last_cell: Str | message: Str {
  stray_quote  | `5" tall`      | "an unquoted cell contains a quote"
  after_quote  | `"a" b`        | "there's text after a cell's closing quote"
  lone_cr      | "a\rb"         | "a CR isn't followed by an LF"
  second_title | "roman"        | "the first row has to name the columns"
}

test "a first row is refused for what's wrong with it, at its own line" (
  sheet: sheets.Sheet,
  damage: Damage,
  blank_lines: Three,
  rows_below: Three,
) {
  separator = sheet.separator.text
  mark = if sheet.is_from_windows { "\u{feff}" } else { "" }
  row = csv_row(sheet, ["syllabics", "roman", "english"], "notes").trim_end() + separator
  text = mark + "\n".repeat(blank_lines) + row + damage.last_cell + "\n{row}".repeat(rows_below)
  expect parse(text) fails refusal
    and refusal.problems is [problem]
    and problem.line == blank_lines + 1
    and problem.message.starts_with(damage.message)
}
