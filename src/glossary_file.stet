// Reads the glossary from CSV, which has a row for each block and a column for each wording.
import csv
import unicode
import ./glossary { Entry, Glossary, Wording }
import ./phrases { Phrase }
import ./problems { Problem, Refusal }

// Spreadsheets use semicolons where numbers have a decimal comma, as in Quebec.
const separators: [csv.Separator] = [',', ';', '\t']

// `columns` has each wording's place in a row. Any other column is for the teachers' own notes.
type Header { separator: csv.Separator, width: Size, columns: Map<Wording, Size> }

// Fails with a Refusal that lists each row that's wrong.
pub fn parse(text: Str) -> Glossary {
  header = separators.filter_map(separator => read_header(text, separator)).first()
    else fail Refusal.at(
      1,
      "the first row has to name the columns syllabics, roman and english, once each",
    )

  var reader = csv.reader(text, header.separator)
  var glossary = Glossary.new(), problems = List<Problem>()
  {
    _ = reader.next()
    while reader.next() {
      add_row(edit glossary, header, reader.row, reader.line) catch Refusal(refusal) {
        problems.extend(refusal.problems)
      }
    }
  } catch e {
    problems.push(Problem { line: e.line, message: "{e.kind.message()}" })
  }

  if not problems.is_empty() { fail Refusal { problems } }
  glossary
}

// Returns none unless this separator splits the first row into the columns that are needed.
fn read_header(text: Str, separator: csv.Separator) -> Header? {
  var reader = csv.reader(text, separator)
  _ = reader.next() catch csv.ParseError(_) { return none }

  var columns = Map<Wording, Size>()
  for column, title in reader.row {
    wording = Wording.from_name(unicode.trim(title).lower_ascii()) else continue
    if columns.has(wording) { return none }
    columns[wording] = column
  }

  if columns.size < Wording.all.size { return none }
  Header { separator, width: reader.row.size, columns }
}

fn add_row(edit glossary: Glossary, header: Header, cells: [Text], line: Int) {
  // A stray or missing comma would put a phrase under the wrong wording.
  if cells.size != header.width {
    found = cells.size.with_noun("cell", "cells")
    fail Refusal.at(line, "this row has {found}, but the first row has {header.width}")
  }

  var entry = Entry { line, phrases: Map<Wording, Phrase>() }
  for wording, column in header.columns {
    if unicode.trim(cells[column]).is_empty() { continue }
    entry.phrases[wording] = phrases.parse(cells[column]) catch mistake {
      fail Refusal.at(line, "the {wording.name} phrase can't be used: {mistake.message}")
    }
  }

  if entry.phrases.is_empty() { return }
  if not glossary.add(entry) {
    slots = entry.phrases.map((wording, phrase) => "{wording.name} has {slot_list(phrase)}")
    fail Refusal.at(line, "every wording needs the same slots, but {slots.join(", ")}")
  }
}

fn slot_list(phrase: Phrase) -> Text {
  if phrase.slots.is_empty() { "none" } else { phrase.slots.map(slot => "\{{slot}}").join(" ") }
}
