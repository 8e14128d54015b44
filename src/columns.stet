// The glossary's columns of phrases: a main one for each wording, and any others that have labels.
import unicode
import ./blanks
import ./phrases

pub type Wording = syllabics | roman | english

// A wording's main column has no label.
pub data Column { wording: Wording, label: Text? = none }

// Whether what can be seen of the title is the column's wording, followed by a colon and its label
// if it has one.
pub spec fn names(title: Str, column: Column) -> Bool {
  seen = blanks.without_invisible(title)
  (wording, label) = seen.cut(':')
  unicode.trim(wording).lower_ascii() == column.wording.name and match (label, column.label) {
    (none, none) => true
    (some(typed), some(kept)) => kept == phrases.normalize(typed)
    else => false
  }
}

// Returns none for a column of the teachers' own notes.
pub fn Column.from_title(title: Str) -> Column? {
  claim every column: Column { (result == column) == names(title, column) }

  seen = blanks.without_invisible(title)
  (name, label) = seen.cut(':')
  wording = try Wording.from_name(unicode.trim(name).lower_ascii())
  Column { wording, label: label.map(typed => phrases.normalize(typed)) }
}

// Titles that look the same name the same column, or are both for notes.
pub proof fn invisible_is_ignored(a: Str, b: Str) {
  claim if blanks.without_invisible(a) == blanks.without_invisible(b) {
    Column.from_title(a) == Column.from_title(b)
  }
}

pub Column is Shown {
  fn text(self) -> Text {
    if @label is some(label) { "{@wording.name}:{label}" } else { @wording.name }
  }
}

// On the command line, a wording has to be typed just as it's named.
pub Column is FromText {
  misfit = "has to be one of syllabics, roman, english, with or without a :label"

  fn read(text: Str) -> Column? {
    _ = try Wording.from_name(text.cut(':').0)
    Column.from_title(text)
  }
}
