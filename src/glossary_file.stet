// Reads the glossary from CSV, which has a row for each block and a column for each spelling.
import csv
import ./blanks
import ./columns { Column, Wording }
import ./glossary { Entry, Glossary, Spelling }
import ./phrases { Phrase }
import ./problems { Problem, Refusal }

// Spreadsheets use semicolons where numbers have a decimal comma, as in Quebec.
const separators: [csv.Separator] = [',', ';', '\t']

// `columns` has the main columns and then the labelled ones, each from left to right. Any other
// column is for the teachers' own notes.
type Header { separator: csv.Separator, row: Int, titles: List<Text>, columns: List<PlacedColumn> }
data PlacedColumn { at: Size, column: Column }

// The file's cells, by the csv library's own definition.
spec fn cells_in(text: Str, separator: u8) -> List<List<List<u8>>> {
  csv.table_of(csv.without_bom(text, true), separator)
}

spec fn is_row(row: [Text], cells: [List<u8>]) -> Bool {
  row.size == cells.size and every at in 0..row.size { row[at].bytes == cells[at] }
}

// Whether the titles are the file's first row, and the columns are just those that they name.
spec fn is_header_of(header: Header, text: Str) -> Bool {
  cells_in(text, header.separator).first() is some(first)
    and is_row(header.titles, first)
    and are_columns_of(header.columns, header.titles)
    and every wording: Wording {
      any placed in header.columns { placed.column == Column { wording } }
    }
}

spec fn are_columns_of(found: [PlacedColumn], titles: [Text]) -> Bool {
  opaque
  (every placed: PlacedColumn {
    found.has(placed)
      == (titles.get(placed.at) is some(title) and columns.names(title, placed.column))
  })
    and every i in 0..found.size {
      every j in 0..i { is_before(found[j], found[i]) }
    }
}

spec fn is_before(a: PlacedColumn, b: PlacedColumn) -> Bool {
  match (a.column.label, b.column.label) {
    (none, some(_)) => true
    (some(_), none) => false
    else => a.at < b.at
  }
}

// True of every cell that the program could hold. A proof's text has no limit on its size, so a
// spec has to ask this before it gives a cell to ordinary code, such as `blanks.trim`.
spec fn fits_in_memory(cell: Str) -> Bool { cell.size <= Size.max_items() }

// Whether the row's cells, read as titles, name all three main columns.
spec fn is_row_of_titles(row: [Text]) -> Bool {
  every wording: Wording {
    any cell in row {
      fits_in_memory(cell) and columns.names(cell, Column { wording })
    }
  }
}

// The row's cell at this place, unless it counts as empty.
spec fn cell_at(row: [Text], at: Size) -> Str? {
  cell = try row.get(at)
  if not fits_in_memory(cell) or phrases.counts_as_empty(cell) { none } else { blanks.trim(cell) }
}

spec fn has_phrases(header: Header, row: [Text]) -> Bool {
  any placed in header.columns { cell_at(row, placed.at) is not none }
}

// Whether there's a spelling for each of these columns' cells that's filled, in order, and no
// other.
spec fn are_spellings_for(spellings: [Spelling], places: [PlacedColumn], row: [Text]) -> Bool {
  filled = places.filter(placed => cell_at(row, placed.at) is not none)
  spellings.size == filled.size and every at in 0..filled.size {
    spellings[at].column == filled[at].column
      and cell_at(row, filled[at].at) is some(cell)
      and phrases.spells(cell, spellings[at].phrase)
  }
}

spec fn is_entry_for(entry: Entry, header: Header, row: [Text]) -> Bool {
  opaque
  are_spellings_for(entry.spellings, header.columns, row)
}

// Whether there's an entry for each row that has a phrase, in order, and no other.
spec fn are_entries_for(entries: [Entry], header: Header, rows: [List<Text>]) -> Bool {
  filled = rows.filter(row => has_phrases(header, row))
  entries.size == filled.size
    and every at in 0..filled.size { is_entry_for(entries[at], header, filled[at]) }
}

spec data Sheet { header: Header, rows: List<List<Text>> }

// Whether the sheet has all of the file's cells, with titles in its first row only, and the
// glossary has just the sheet's phrases.
spec fn is_read_from(glossary: Glossary, text: Str, sheet: Sheet) -> Bool {
  Sheet { header, rows } = sheet
  table_cells = cells_in(text, header.separator)
  is_header_of(header, text)
    and glossary.columns == header.columns.map(placed => placed.column)
    and table_cells.size == rows.size + 1
    and (every at in 0..rows.size { is_row(rows[at], table_cells[at + 1]) })
    and (every row in rows { not is_row_of_titles(row) })
    and are_entries_for(glossary.entries, header, rows)
}

// Fails with a Refusal that lists each row that's wrong, up to the first that isn't valid CSV.
pub fn parse(text: Str) -> Glossary {
  claim if succeeds {
    any sheet: Sheet { is_read_from(result, text, sheet) }
  }

  header = separators.filter_map(separator => read_header(text, separator)).first()
    else fail why_no_header(text)
  check_labels(header)

  var reader = csv.reader(text, header.separator)
  var glossary = Glossary.new(header.columns.map(placed => placed.column))
  var problems = List<Problem>()
  spec var rows = List<List<Text>>()
  spec whole = cells_in(text, header.separator)
  {
    _ = reader.next()
    while reader.next() {
      invariant reader.separator_byte() == header.separator and not reader.is_exact()
      invariant rows.size < whole.size
        and csv.table_of(reader.remaining(), header.separator) == whole[rows.size + 1..]
      invariant every at in 0..rows.size { is_row(rows[at], whole[at + 1]) }
      invariant if problems.is_empty() { are_entries_for(glossary.entries, header, rows) }
      invariant if problems.is_empty() {
        every row in rows { not is_row_of_titles(row) }
      }

      spec rows += [reader.row]
      add_row(edit glossary, header, reader.row, reader.row_number) catch Refusal(refusal) {
        problems.extend(refusal.problems)
      }
    }
  } catch e {
    problems.push(Problem { line: e.line, message: "{e.kind.message()}" })
  }

  if not problems.is_empty() { fail Refusal { problems } }
  prove whole.size == rows.size + 1
  prove are_entries_for(glossary.entries, header, rows)
  prove is_read_from(glossary, text, Sheet { header, rows })  // This is the claim's sheet.
  glossary
}

// Returns none unless this separator splits the first row so that it names each main column once.
fn read_header(text: Str, separator: csv.Separator) -> Header? {
  claim if result is some(header) { is_header_of(header, text) }

  var reader = csv.reader(text, separator)
  _ = reader.next() catch csv.ParseError(_) { return none }

  found = find_columns(reader.row)
  if Wording.all.any(wording => times_named(found, wording) != 1) { return none }

  Header { separator, row: reader.row_number, titles: reader.row, columns: found }
}

// How many of a row's titles name this wording's main column.
fn times_named(found: [PlacedColumn], wording: Wording) -> Int {
  found.count(placed => placed.column == Column { wording })
}

fn find_columns(titles: [Text]) -> List<PlacedColumn> {
  claim are_columns_of(result, titles)

  var main = List<PlacedColumn>(), labelled = List<PlacedColumn>()
  for at, title in titles {
    column = Column.from_title(title) else continue
    placed = PlacedColumn { at, column }
    if column.label is none { main.push(placed) } else { labelled.push(placed) }
  }

  main + labelled
}

fn check_labels(header: Header) {
  var seen = Set<Column>()
  for placed in header.columns {
    column = placed.column
    if column.label == "" {
      fail Refusal.at(header.row, "the column {column} needs a label after its colon")
    }

    if seen.has(column) {
      fail Refusal.at(header.row, "the first row names the column {column} twice")
    }

    seen.add(column)
  }
}

// `parse` takes the separator that reveals the titles, but here none did, so this has to guess.
// With the wrong one, a valid row that has quotes would be reported as damaged CSV.
fn why_no_header(text: Str) -> Refusal {
  var reader = csv.reader(text, csv.guess_separator(text))
  _ = reader.next() catch e { return Refusal.at(e.line, "{e.kind.message()}") }
  Refusal.at(
    reader.row_number,
    "the first row has to name the columns syllabics, roman and english, once each",
  )
}

fn add_row(edit glossary: Glossary, header: Header, cells: [Text], row: Int) {
  claim glossary.columns == old glossary.columns
  claim if fails Refusal(refusal) { not refusal.problems.is_empty() }
  claim if is_row_of_titles(cells) { fails }
  claim if succeeds {
    if has_phrases(header, cells) {
      glossary.entries.last() is some(added)
        and is_entry_for(added, header, cells)
        and identical(glossary.entries, old glossary.entries + [added])
    } else {
      identical(glossary.entries, old glossary.entries)
    }
  }

  check_shape(header, cells, row)
  entry = read_entry(header, cells, row)
  if entry.spellings.is_empty() { return }
  if not glossary.add(entry) { fail Refusal.at(row, different_slots(entry)) }
}

// Refuses a row whose cells may not be under the right titles.
fn check_shape(header: Header, cells: [Text], row: Int) {
  // Another glossary was joined on here, and its rows may have their wordings in another order.
  if names_main_columns(cells) {
    fail Refusal.at(row, "this row names the columns again. Only the first row may have titles.")
  }

  // A stray or missing comma would put a phrase under the wrong wording.
  if cells.size != header.titles.size {
    found = cells.size.with_noun("cell", "cells")
    fail Refusal.at(row, "this row has {found}, but the first row has {header.titles.size}")
  }
}

fn names_main_columns(cells: [Text]) -> Bool {
  claim result == is_row_of_titles(cells)

  found = find_columns(cells)

  // Each main title among the cells is found, and each main column that's found has such a title.
  prove every wording: Wording {
    every at, cell in cells {
      if columns.names(cell, Column { wording }) {
        found.has(PlacedColumn { at, column: Column { wording } })
      }
    }
  }

  prove every wording: Wording {
    every placed in found {
      if placed.column == Column { wording } {
        cells.get(placed.at) is some(cell)
          and fits_in_memory(cell)
          and columns.names(cell, Column { wording })
      }
    }
  }

  Wording.all.all(wording => times_named(found, wording) > 0)
}

// The entry has no spellings if the row has no phrases.
fn read_entry(header: Header, cells: [Text], row: Int) -> Entry {
  claim if fails Refusal(refusal) { not refusal.problems.is_empty() }
  claim if succeeds {
    is_entry_for(result, header, cells)
      and result.spellings.is_empty() == not has_phrases(header, cells)
  }

  var entry = Entry { row, spellings: [] }
  for done, placed in header.columns {
    invariant are_spellings_for(entry.spellings, header.columns[..done], cells)

    PlacedColumn { at, column } = placed
    parsed = phrases.parse(cells[at]) catch mistake {
      fail Refusal.at(row, "the {column} phrase can't be used: {mistake.message}")
    }

    if parsed is some(phrase) { entry.spellings.push(Spelling { column, phrase }) }
  }

  entry
}

fn different_slots(entry: Entry) -> Text {
  slots = entry.spellings.map(each => "{each.column} has {slot_list(each.phrase)}")
  "every wording needs the same slots, but {slots.join(", ")}"
}

fn slot_list(phrase: Phrase) -> Text {
  if phrase.slots.is_empty() { "none" } else { phrase.slots.map(slot => "\{{slot}}").join(" ") }
}
