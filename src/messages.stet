// Words the messages that draw on the glossary: why a block couldn't be read or written, what the
// check found, and that a label is unknown.
import unicode
import ./blocks { Unreadable, Unwritable }
import ./columns { Column, Wording }
import ./glossary { Entry, EntryId, Glossary }
import ./hints { Hints }
import ./phrases

// A lesson's every line may be refused for the same phrase, and all the rows may share it.
const max_brief_readings = 3

pub fn unreadable(glossary: Glossary, hints: Hints, wording: Wording, reason: Unreadable) -> Text {
  match reason {
    :unknown(words) => {
      message = "no {wording.name} phrase matches {quote(words)}"
      if hints.suggest(wording, words) is some(hint) { "{message}. {hint}" } else { message }
    }
    :ambiguous(words) => ambiguous_in_brief(glossary, wording, words)
  }
}

pub fn unwritable(glossary: Glossary, wording: Wording, reason: Unwritable) -> Text {
  match reason {
    :missing(id) => missing(glossary, wording, id)
    :ambiguous(words) => ambiguous_in_brief(glossary, wording, words)
  }
}

pub fn unknown_label(glossary: Glossary, asked_for: Column) -> Text {
  wording = asked_for.wording
  labels = glossary.columns
    .filter(column => column.wording == wording)
    .filter_map(column => column.label.map(label => "\"{label}\""))

  message = "the glossary has no column \"{asked_for}\"."
  if labels.is_empty() { return "{message} It has no {wording.name} labels." }
  "{message} Its {wording.name} labels are: {labels.join(", ")}"
}

pub fn missing(glossary: Glossary, wording: Wording, id: EntryId) -> Text {
  "there's no {wording.name} phrase for glossary {describe(glossary, id, wording)}"
}

pub fn ambiguous(glossary: Glossary, wording: Wording, words: [Text]) -> Text {
  ids = glossary.readings(wording, phrases.key_of(words))
  could_mean(glossary, wording, words, ids)
}

fn ambiguous_in_brief(glossary: Glossary, wording: Wording, words: [Text]) -> Text {
  ids = glossary.readings(wording, phrases.key_of(words))
  message = could_mean(glossary, wording, words, ids.first_items(max_brief_readings))
  if ids.size <= max_brief_readings { return message }
  "{message} or {ids.size - max_brief_readings} more, which the check command lists"
}

fn could_mean(glossary: Glossary, wording: Wording, words: [Text], ids: [EntryId]) -> Text {
  phrase = "the {wording.name} phrase {quote(words)}"
  if ids is [only] {
    return "{phrase} has its slots in different orders in glossary row {glossary.entries[only].row}"
  }

  readings = ids.map(id => describe(glossary, id, wording))
  "{phrase} could mean glossary {readings.join(" or ")}"
}

// Names a block by its row, and by its first spelling in each wording that isn't in question.
fn describe(glossary: Glossary, id: EntryId, in_question: Wording) -> Text {
  entry = glossary.entries[id]
  others = glossary.main_columns().filter_map(column => {
    if column.wording == in_question { return none }
    entry.first_spelling(column.wording).map(spelling => "\"{spelling.phrase.text()}\"")
  })

  if others.is_empty() { "row {entry.row}" } else { "row {entry.row} ({others.join(", ")})" }
}

fn quote(words: [Text]) -> Text { "\"{unicode.trim(words.join(`{}`))}\"" }
