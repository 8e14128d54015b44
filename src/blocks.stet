// A block apart from any wording, and how it's read from one wording and written in another.
import ./glossary { EntryId, Glossary, Wording }
import ./phrases
import ./syntax { Argument, Form }

// Arguments are held by their slots' names, so a block has no word order.
pub data Block { entry: EntryId, arguments: Map<Text, Value> }
pub type Value = literal(Text) | nested(Block)

pub type Unreadable = unknown(words: List<Text>) | ambiguous(words: List<Text>)

pub type Unwritable = missing(EntryId) | ambiguous(EntryId)

// Fails with Unreadable unless the form, and each form inside it, matches exactly one phrase.
pub fn read(glossary: Glossary, wording: Wording, form: Form) -> Block {
  readings = glossary.readings(wording, phrases.key_of(form.words))
  if readings.is_empty() { fail Unreadable.unknown(form.words) }
  [entry] = readings else fail Unreadable.ambiguous(form.words)

  var arguments = Map<Text, Value>()
  for at, slot in glossary.entries[entry].phrases[wording].slots {
    arguments[slot] = match form.arguments[at] {
      :literal(text) => :literal(text)
      :nested(inner) => :nested(read(glossary, wording, inner))
    }
  }

  Block { entry, arguments }
}

// Fails with Unwritable unless the block, and each block inside it, has a phrase all of its own.
pub fn write(glossary: Glossary, wording: Wording, block: Block) -> Form {
  entry = block.entry
  phrase = glossary.entries[entry].phrases.get(wording) else fail Unwritable.missing(entry)
  if glossary.readings(wording, phrase.key).size > 1 { fail Unwritable.ambiguous(entry) }

  var arguments = List<Argument>()
  for slot in phrase.slots {
    arguments.push(match block.arguments[slot] {
      :literal(text) => :literal(text)
      :nested(inner) => :nested(write(glossary, wording, inner))
    })
  }

  Form { words: phrase.words, arguments }
}
