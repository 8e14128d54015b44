// The teachers' glossary: each block's spellings, and which blocks a phrase may mean.
part proofs/glossary

import ./columns { Column, Wording }
import ./phrases { Key, Phrase }

// A cell that isn't empty.
pub data Spelling { column: Column, phrase: Phrase }

// One block. `row` is where a spreadsheet shows it. Its spellings are in the order of
// `Glossary.columns`, and a missing translation has none.
pub data Entry { row: Int, spellings: List<Spelling> }

// An entry's place in `Glossary.entries`.
pub type EntryId = Size

// The entries that have one phrase, and its first place among the spellings of the first of them.
pub data Uses { ids: List<EntryId>, first_at: Size, has_one_reading: Bool }

pub type Glossary {
  // The main columns and then the labelled ones, each from left to right.
  pub readonly columns: List<Column>,
  pub readonly entries: List<Entry> = [],
  uses_by_key: Map<(Wording, Key), Uses> = Map(),
}
  claim every entry in @entries { has_same_slots(entry) }

  // The index has every phrase of the entries and no other, and is right about each.
  claim every wording: Wording {
    every key: Key {
      are_uses_of(@uses_by_key.get((wording, key)), @entries, wording, key)
    }
  }

pub spec fn has_same_slots(entry: Entry) -> Bool {
  every a in entry.spellings {
    every b in entry.spellings {
      every slot in a.phrase.slots { b.phrase.slots.has(slot) }
    }
  }
}

pub spec fn has_key(spelling: Spelling, wording: Wording, key: Key) -> Bool {
  spelling.column.wording == wording and spelling.phrase.key == key
}

pub spec fn has_wording(entry: Entry, wording: Wording) -> Bool {
  any spelling in entry.spellings { spelling.column.wording == wording }
}

// Whether there's an entry `id`, and one of its spellings in this wording has the key.
pub spec fn matches(entries: [Entry], id: Int, wording: Wording, key: Key) -> Bool {
  0 <= id < entries.size
    and any spelling in entries[id].spellings { has_key(spelling, wording, key) }
}

// Whether no entry but `id` has this phrase, and that one never has its slots in another order.
pub spec fn has_one_reading(entries: [Entry], id: Int, own: Spelling) -> Bool {
  every other, entry in entries {
    every spelling in entry.spellings {
      if has_key(spelling, own.column.wording, own.phrase.key) {
        other == id and spelling.phrase.slots == own.phrase.slots
      }
    }
  }
}

// Whether every block has a spelling in this wording, and each such spelling has one reading.
pub spec fn is_complete(entries: [Entry], wording: Wording) -> Bool {
  every id, entry in entries {
    has_wording(entry, wording) and every spelling in entry.spellings {
      if spelling.column.wording == wording { has_one_reading(entries, id, spelling) }
    }
  }
}

// Whether `ids` has just the entries that have the key, once each and in order.
pub spec fn lists_matches(ids: [EntryId], entries: [Entry], wording: Wording, key: Key) -> Bool {
  (every id in ids { matches(entries, id, wording, key) })
    and (every id in 0..entries.size {
      if matches(entries, id, wording, key) { ids.has(id) }
    })
    and every i in 0..ids.size {
      every j in 0..i { ids[j] < ids[i] }
    }
}

pub spec fn is_first_with_key(spellings: [Spelling], at: Int, wording: Wording, key: Key) -> Bool {
  0 <= at < spellings.size
    and has_key(spellings[at], wording, key)
    and every earlier in 0..at { not has_key(spellings[earlier], wording, key) }
}

pub spec fn are_uses_of(found: Uses?, entries: [Entry], wording: Wording, key: Key) -> Bool {
  used = found else return lists_matches([], entries, wording, key)
  id = used.ids.first() else return false
  id < entries.size
    and lists_matches(used.ids, entries, wording, key)
    and is_first_with_key(entries[id].spellings, used.first_at, wording, key)
    and used.has_one_reading == has_one_reading(entries, id, entries[id].spellings[used.first_at])
}

pub fn Glossary.new(take columns: List<Column>) -> Glossary { Glossary { columns } }

// Returns false, and adds nothing, unless all of the entry's spellings have the same slots.
pub fn Glossary.add(edit self, take entry: Entry) -> Bool {
  claim result == has_same_slots(old entry)
  claim identical(@entries, if result { old @entries + [old entry] } else { old @entries })
  claim @columns == old @columns

  if not entry.slots_agree() { return false }

  id = @entries.size
  for at, spelling in entry.spellings {
    invariant every wording: Wording {
      every key: Key {
        before = (old @uses_by_key).get((wording, key))
        adds_uses(@uses_by_key.get((wording, key)), before, id, entry.spellings, at, wording, key)
      }
    }

    unused = Uses { ids: [], first_at: at, has_one_reading: true }
    edit used = @uses_by_key.get_or_insert((spelling.column.wording, spelling.phrase.key), unused)
    if used.ids.last() != id { used.ids.push(id) }
    if used.ids.size > 1 or entry.spellings[used.first_at].phrase.slots != spelling.phrase.slots {
      used.has_one_reading = false
    }
  }

  @entries.push(entry)
  prove every wording: Wording {
    every key: Key {
      are_uses_of(@uses_by_key.get((wording, key)), @entries, wording, key)
    }
  } by {
    before = (old @uses_by_key).get((wording, key))
    stays_indexed(@uses_by_key.get((wording, key)), before, old @entries, old entry, wording, key)
  }

  true
}

fn Entry.slots_agree(self) -> Bool {
  first = @spellings.first() else return true
  @spellings.all(other => first.has_slots_of(other) and other.has_slots_of(first))
}

fn Spelling.has_slots_of(self, other: Spelling) -> Bool {
  other.phrase.slots.all(slot => @phrase.slots.has(slot))
}

pub fn Entry.first_spelling(self, wording: Wording) -> read Spelling? {
  @spellings.first_where(spelling => spelling.column.wording == wording)
}

// These are the first columns, since a file is refused unless it has just one for each wording.
// There may be thousands of labelled ones, and a search of those for each message would be slow.
pub fn Glossary.main_columns(self) -> [Column] { @columns.first_items(Wording.all.size) }

// Returns none if no spelling in this wording has the key.
pub fn Glossary.uses_of(self, wording: Wording, key: Key) -> read Uses? {
  claim are_uses_of(result, @entries, wording, key)

  @uses_by_key.get((wording, key))
}

// Every block that a phrase with this key could mean, in the glossary's order.
pub fn Glossary.readings(self, wording: Wording, key: Key) -> [EntryId] {
  claim lists_matches(result, @entries, wording, key)

  used = @uses_of(wording, key) else return []
  used.ids
}
