// The teachers' glossary: each block's phrase in each wording, and which blocks a phrase may mean.
import ./phrases { Key, Phrase }

pub type Wording = syllabics | roman | english

// One block. `line` is where the glossary's file has it, and a missing translation has no phrase.
pub data Entry { line: Int, phrases: Map<Wording, Phrase> }

// An entry's place in `Glossary.entries`.
pub type EntryId = Size

pub type Glossary {
  pub readonly entries: List<Entry> = [],
  ids_by_key: Map<(Wording, Key), List<EntryId>> = Map(),
}

pub fn Glossary.new() -> Glossary { Glossary {} }

// Returns false, and adds nothing, unless all of the entry's phrases have the same slots.
pub fn Glossary.add(edit self, take entry: Entry) -> Bool {
  if not entry.slots_agree() { return false }

  for wording, phrase in entry.phrases {
    @ids_by_key.get_or_insert((wording, phrases.key_of(phrase.words)), []).push(@entries.size)
  }

  @entries.push(entry)
  true
}

fn Entry.slots_agree(self) -> Bool {
  @phrases.all((_, a) => @phrases.all((_, b) => a.slots.all(slot => b.slots.has(slot))))
}

// Every block that these words could mean, in the glossary's order.
pub fn Glossary.readings(self, wording: Wording, words: [Text]) -> [EntryId] {
  ids = @ids_by_key.get((wording, phrases.key_of(words))) else return []
  ids
}
