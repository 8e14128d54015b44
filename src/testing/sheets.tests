// Writes a glossary's rows as a spreadsheet might have saved them.
import ../columns { Wording }
import ./characters { invisibles }

pub type Three = Int where 0 <= it < 3
pub type Four = Int where 0 <= it < 4
pub type Six = Int where 0 <= it < 6

pub const orders = [[0, 1, 2], [0, 2, 1], [1, 0, 2], [1, 2, 0], [2, 0, 1], [2, 1, 0]]

pub table Separator | text: Str {
  comma             | ","
  semicolon         | ";"
  tab               | "\t"
}

// Labelled columns go from left to right, with `skipped` other columns before each.
pub data Labelled { wording: Wording, skipped: Three }

// An invisible character that came with a title. Each number is taken modulo what it picks from.
pub data Pasted { title: u8, place: u8, character: u8 }

pub table ErrorValue | text: Str {
  not_available      | "#N/A"
  name               | "#NAME?"
  reference          | "#REF!"
  value              | "#VALUE!"
  division           | "#DIV/0!"
  number             | "#NUM!"
  null               | "#NULL!"
  spill              | "#SPILL!"
  error              | "#ERROR!"
}

// How the spreadsheet was arranged and saved. Each note takes two lines.
pub data Sheet {
  separator: Separator,
  order: Six,
  notes_at: Four?,
  quotes_all: Bool,
  is_from_windows: Bool,
  pasted: List<Pasted>,
  in_gaps: [ErrorValue?; 3],  // What each wording's cells have where there's no phrase.
}

// `phrases` are in the order of `Wording.all`, and then of `labelled`.
pub fn csv_row(sheet: Sheet, phrases: [Text], note: Str, labelled: [Labelled] = []) -> Text {
  separator = sheet.separator.text
  var cells = orders[sheet.order].map(column => phrases[column]), next = 0
  if sheet.notes_at is some(at) { cells.insert(at, note) }
  for at, column in labelled {
    next = min(next + column.skipped, cells.size)
    cells.insert(next, phrases[3 + at])
    next += 1
  }

  quoted = cells.map(cell => {
    needs_quotes = cell.contains(separator) or cell.has('"') or cell.has('\n')
    if sheet.quotes_all or needs_quotes { "\"{cell.replace(`"`, `""`)}\"" } else { cell }
  })

  quoted.join(separator) + if sheet.is_from_windows { "\r\n" } else { "\n" }
}

pub fn as_pasted(sheet: Sheet, titles: [Text]) -> List<Text> {
  var pasted = titles.map(title => title.char_list())
  choices = invisibles.char_list()
  for each in sheet.pasted {
    edit title = pasted[each.title % titles.size]
    title.insert(each.place % (title.size + 1), choices[each.character % choices.size])
  }

  pasted.map(title => title.map(c => "{c}").join(""))
}
