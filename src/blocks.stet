// A block apart from any wording, and how it's read from one wording and written in another.
part proofs/blocks

import ./columns { Column, Wording }
import ./glossary {
  Entry, EntryId, Glossary, Spelling, has_key, has_one_reading, has_wording, is_complete,
}
import ./phrases { known_key }
import ./syntax { Argument, Form }

// Arguments are held by their slots' names, so a block has no word order.
pub data Block { entry: EntryId, arguments: Map<Text, Value> }
pub type Value = literal(Text) | nested(Block)

pub type Unreadable = unknown(words: List<Text>) | ambiguous(words: List<Text>)

pub type Unwritable = missing(EntryId) | ambiguous(words: List<Text>)

// Whether `form` can mean `block` and nothing else: its words match a spelling of that block which
// has one reading, and each argument stands where that spelling has the slot that holds it.
pub spec fn means(glossary: Glossary, wording: Wording, form: Form, block: Block) -> Bool {
  spelling = matching_spelling(glossary, wording, form, block.entry) else return false
  if not has_one_reading(glossary.entries, block.entry, spelling) { return false }

  slots = spelling.phrase.slots
  slots.size == form.arguments.size
    and (every slot, _ in block.arguments { slots.has(slot) })
    and every at in 0..slots.size {
      match (form.arguments[at], block.arguments.get(slots[at])) {
        (:literal(written), some(:literal(held))) => written == held
        (:nested(inner), some(:nested(held))) => means(glossary, wording, inner, held)
        else => false
      }
    }
}

pub spec fn matching_spelling(
  glossary: Glossary,
  wording: Wording,
  form: Form,
  id: EntryId,
) -> Spelling? {
  key = try known_key(form.words)
  (try glossary.entries.get(id)).spellings.first_where(spelling => has_key(spelling, wording, key))
}

// Whether entry `id` has a spelling at this place, in this wording and with one reading.
pub spec fn is_usable(glossary: Glossary, wording: Wording, id: Int, at: Int) -> Bool {
  glossary.entries.get(id) is some(entry)
    and entry.spellings.get(at) is some(spelling)
    and spelling.column.wording == wording
    and has_one_reading(glossary.entries, id, spelling)
}

// The column that was asked for is tried first, and then the row's spellings in their order.
pub spec fn is_tried_before(spellings: [Spelling], to: Column, a: Int, b: Int) -> Bool {
  a_is_asked_for = spellings.get(a)?.column == to
  b_is_asked_for = spellings.get(b)?.column == to
  if a_is_asked_for == b_is_asked_for { a < b } else { a_is_asked_for }
}

// Whether this is the first of the entry's usable spellings to be tried.
pub spec fn is_chosen(glossary: Glossary, to: Column, id: Int, at: Int) -> Bool {
  spellings = glossary.entries.get(id)?.spellings else return false
  is_usable(glossary, to.wording, id, at) and every other in 0..spellings.size {
    if is_usable(glossary, to.wording, id, other) { not is_tried_before(spellings, to, other, at) }
  }
}

// Whether the form, and each form inside it, is exactly the spelling that's chosen for some block.
pub spec fn is_teachers_wording(glossary: Glossary, to: Column, form: Form) -> Bool {
  (any id, entry in glossary.entries {
    any at, spelling in entry.spellings {
      is_chosen(glossary, to, id, at) and spelling.phrase.words == form.words
    }
  })
    and every argument in form.arguments {
      if argument is :nested(inner) { is_teachers_wording(glossary, to, inner) }
    }
}

// Whether the block, and each block inside it, is in the glossary and fills just its own slots.
pub spec fn fits(glossary: Glossary, block: Block) -> Bool {
  block.entry < glossary.entries.size
    and (every spelling in glossary.entries[block.entry].spellings {
      (every slot in spelling.phrase.slots { block.arguments.has(slot) })
        and every slot, _ in block.arguments { spelling.phrase.slots.has(slot) }
    })
    and every _, value in block.arguments {
      if value is :nested(inner) { fits(glossary, inner) }
    }
}

// Fails with Unreadable unless the form, and each form inside it, has exactly one reading.
pub fn read(glossary: Glossary, wording: Wording, form: Form) -> Block {
  claim if succeeds {
    means(glossary, wording, form, result) and fits(glossary, result)
  }

  claim every block: Block {
    if means(glossary, wording, form, block) { succeeds }
  }

  claim if is_complete(glossary.entries, wording) and fails Unreadable(reason) {
    reason is :unknown(_)
  }

  used =
    glossary.uses_of(wording, phrases.key_of(form.words)) else fail Unreadable.unknown(form.words)
  if not used.has_one_reading { fail Unreadable.ambiguous(form.words) }

  entry = used.ids[0]
  var arguments = Map<Text, Value>()
  for at, slot in glossary.entries[entry].spellings[used.first_at].phrase.slots {
    arguments[slot] = match form.arguments[at] {
      :literal(text) => :literal(text)
      :nested(inner) => :nested(read(glossary, wording, inner))
    }
  }

  Block { entry, arguments }
}

// Fails with Unwritable unless the block, and each block inside it, has a usable spelling.
pub fn write(glossary: Glossary, to: Column, block: Block) -> Form {
  proved require fits(glossary, block)
  claim if succeeds { means(glossary, to.wording, result, block) }
  claim if succeeds { is_teachers_wording(glossary, to, result) }
  claim every form: Form {
    if means(glossary, to.wording, form, block) { succeeds }
  }

  claim if is_complete(glossary.entries, to.wording) { succeeds }

  // The words are this block's own, and only come from another column if they have to.
  claim if succeeds {
    own = glossary.entries[block.entry].spellings
    any written in own {
      written.phrase.words == result.words
        and written.column.wording == to.wording
        and every other in own {
          if other.column == to and has_one_reading(glossary.entries, block.entry, other) {
            written.column == to
          }
        }
    }
  }

  at = choose_spelling(glossary, to, block.entry)
  phrase = glossary.entries[block.entry].spellings[at].phrase

  var arguments = List<Argument>()
  for done, slot in phrase.slots {
    invariant arguments.size == done and every place in 0..done {
      match (arguments[place], block.arguments.get(phrase.slots[place])) {
        (:literal(written), some(:literal(held))) => written == held
        (:nested(inner), some(:nested(held))) => means(glossary, to.wording, inner, held)
        else => false
      }
    }

    arguments.push(match block.arguments[slot] {
      :literal(text) => :literal(text)
      :nested(inner) => :nested(write(glossary, to, inner))
    })
  }

  Form { words: phrase.words, arguments }
}

// A block is refused as missing if it has no spelling in the wording, or else for the first tried.
spec fn is_reason_for(reason: Unwritable, entry: Entry, id: EntryId, to: Column) -> Bool {
  match reason {
    :missing(named) => named == id and not has_wording(entry, to.wording)
    :ambiguous(words) => any at, refused in entry.spellings {
      refused.column.wording == to.wording
        and refused.phrase.words == words
        and every other, spelling in entry.spellings {
          if spelling.column.wording == to.wording {
            not is_tried_before(entry.spellings, to, other, at)
          }
        }
    }
  }
}

// Returns the place, among the entry's spellings, of the one to write.
fn choose_spelling(glossary: Glossary, to: Column, id: EntryId) -> Int {
  require id < glossary.entries.size
  claim if succeeds { is_chosen(glossary, to, id, result) }
  claim if fails {
    every spelling in glossary.entries[id].spellings {
      spelling.column.wording != to.wording or not has_one_reading(glossary.entries, id, spelling)
    }
  }

  claim if fails Unwritable(reason) { is_reason_for(reason, glossary.entries[id], id, to) }

  spellings = glossary.entries[id].spellings
  if first_tried(spellings, to, each => is_unambiguous(glossary, each)) is some(at) { return at }
  refused = first_tried(spellings, to, _ => true) else fail Unwritable.missing(id)
  fail Unwritable.ambiguous(spellings[refused].phrase.words)
}

fn first_tried(spellings: [Spelling], to: Column, will_do: fn(Spelling) -> Bool) -> Int? {
  spellings.find_where(each => each.column == to and will_do(each))
    else spellings.find_where(each => each.column.wording == to.wording and will_do(each))
}

fn is_unambiguous(glossary: Glossary, spelling: Spelling) -> Bool {
  glossary.uses_of(spelling.column.wording, spelling.phrase.key) is some(used)
    and used.has_one_reading
}

// Whatever can be translated can be translated back, and is the same block at each stage. No proof
// uses this, but `translation.there_and_back` doesn't cover it. That one is worded with `means`,
// and relies on `print_checked`'s test at run time. This is about `read` and `write` alone.
pub proof fn there_and_back(glossary: Glossary, from: Column, to: Column, form: Form) {
  claim if read(glossary, from.wording, form) returns block
      and write(glossary, to, block) returns there {
    read(glossary, to.wording, there) == block
      and read(glossary, from.wording, write(glossary, from, read(glossary, to.wording, there)))
        == block
  }

  if read(glossary, from.wording, form) returns block and write(glossary, to, block) returns there {
    if read(glossary, to.wording, there) returns again {
      has_one_meaning(glossary, to.wording, there, again, block)
      means_equal_block(glossary, from.wording, form, block, again)
      if write(glossary, from, again) returns back
          and read(glossary, from.wording, back) returns last {
        has_one_meaning(glossary, from.wording, back, last, block)
      }
    }
  }
}
