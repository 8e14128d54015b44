// The teachers' glossary: each block's phrase in each wording, and which blocks a phrase may mean.
import ./columns { Column, Wording }
import ./phrases { Key, Phrase }

// One block. `row` is where a spreadsheet shows it, and a missing translation has no phrase.
pub data Entry { row: Int, phrases: Map<Wording, Phrase> }

// An entry's place in `Glossary.entries`.
pub type EntryId = Size

pub type Glossary {
  pub readonly columns: List<Column>,
  pub readonly entries: List<Entry> = [],
  ids_by_key: Map<(Wording, Key), List<EntryId>> = Map(),
}
  claim every entry in @entries { has_same_slots(entry) }

  // The index lists just the entries that have each key, once each and in order.
  claim every wording: Wording {
    every key: Key {
      lists_matches(@ids_by_key.get((wording, key)) else [], @entries, wording, key)
    }
  }

pub spec fn has_same_slots(entry: Entry) -> Bool {
  every _, a in entry.phrases {
    every _, b in entry.phrases {
      every slot in a.slots { b.slots.has(slot) }
    }
  }
}

// Whether there's an entry `id`, and its phrase in this wording has the key.
pub spec fn matches(entries: [Entry], id: Int, wording: Wording, key: Key) -> Bool {
  0 <= id < entries.size and entries[id].phrases.get(wording) is some(phrase) and phrase.key == key
}

pub spec fn is_only_match(entries: [Entry], id: Int, wording: Wording, key: Key) -> Bool {
  matches(entries, id, wording, key) and every other in 0..entries.size {
    if matches(entries, other, wording, key) { other == id }
  }
}

// Whether every block has a phrase of its own in this wording.
pub spec fn is_complete(entries: [Entry], wording: Wording) -> Bool {
  every id, entry in entries {
    entry.phrases.get(wording) is some(phrase) and is_only_match(entries, id, wording, phrase.key)
  }
}

pub spec fn lists_matches(ids: [EntryId], entries: [Entry], wording: Wording, key: Key) -> Bool {
  (every id in ids { matches(entries, id, wording, key) })
    and (every id in 0..entries.size {
      if matches(entries, id, wording, key) { ids.has(id) }
    })
    and every i in 0..ids.size {
      every j in 0..i { ids[j] < ids[i] }
    }
}

pub fn Glossary.new(take columns: List<Column>) -> Glossary { Glossary { columns } }

// Returns false, and adds nothing, unless all of the entry's phrases have the same slots.
pub fn Glossary.add(edit self, take entry: Entry) -> Bool {
  claim result == has_same_slots(old entry)
  claim identical(@entries, if result { old @entries + [old entry] } else { old @entries })

  if not entry.slots_agree() { return false }

  for wording, phrase in entry.phrases {
    invariant identical(@entries, old @entries)
    invariant every other: Wording {
      every key: Key {
        before = (old @ids_by_key).get((other, key)) else []
        is_added = not _rest.has(other) and entry.phrases.get(other) is some(p) and p.key == key
        (@ids_by_key.get((other, key)) else [])
          == if is_added { before + [@entries.size] } else { before }
      }
    }

    @ids_by_key.get_or_insert((wording, phrase.key), []).push(@entries.size)
  }

  @entries.push(entry)
  true
}

fn Entry.slots_agree(self) -> Bool {
  @phrases.all((_, a) => @phrases.all((_, b) => a.slots.all(slot => b.slots.has(slot))))
}

// Every block that a phrase with this key could mean, in the glossary's order.
pub fn Glossary.readings(self, wording: Wording, key: Key) -> [EntryId] {
  claim lists_matches(result, @entries, wording, key)

  ids = @ids_by_key.get((wording, key)) else return []
  ids
}
