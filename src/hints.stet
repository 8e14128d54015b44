// Suggests what was meant by a phrase that isn't in the glossary. A suggestion only ever goes into
// a message, since an accent can make a different word.
import text_search
import ./columns { Wording }
import ./glossary { Glossary, Spelling }
import ./phrases { Key }

const syllabics_hyphen = "\u{1400}"

// The first phrase that has each rough spelling.
pub type Hints { phrases: Map<(Wording, Text), Text> }

pub fn Hints.new(glossary: Glossary) -> Hints {
  var hints = Hints { phrases: Map() }
  for entry in glossary.entries {
    for spelling in entry.spellings {
      Spelling { column, phrase } = spelling
      _ = hints.phrases.get_or_insert((column.wording, rough_spelling(phrase.key)), phrase.text())
    }
  }

  hints
}

// Looks in the other wordings too, in case the lesson isn't in the one that it was said to be in.
pub fn Hints.suggest(self, expected: Wording, words: [Text]) -> Text? {
  spelling = rough_spelling(phrases.key_of(words))
  for wording in Wording.all.sorted_by(other => other != expected) {
    phrase = @phrases.get((wording, spelling)) else continue
    return "Did you mean the {wording.name} phrase \"{phrase}\"?"
  }

  if words.any(part => part.bytes.any(byte => byte.is_digit())) {
    return "A number goes in parentheses, with only digits, points and commas after any + or -,"
      + " as in (-2.5)."
  }

  none
}

// Leaves out case, accents, spaces and hyphens.
fn rough_spelling(key: Key) -> Text {
  text = key.join(`{}`).replace(syllabics_hyphen, "-")
  text_search.fold(text).replace(" ", "").replace("-", "")
}
