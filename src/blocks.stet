// A block apart from any wording, and how it's read from one wording and written in another.
part proofs/blocks

import ./columns { Wording }
import ./glossary { EntryId, Glossary, is_complete, is_only_match }
import ./phrases { known_key }
import ./syntax { Argument, Form }

// Arguments are held by their slots' names, so a block has no word order.
pub data Block { entry: EntryId, arguments: Map<Text, Value> }
pub type Value = literal(Text) | nested(Block)

pub type Unreadable = unknown(words: List<Text>) | ambiguous(words: List<Text>)

pub type Unwritable = missing(EntryId) | ambiguous(EntryId)

// Whether `form` can mean `block` and nothing else: its words match that block's phrase and no
// other, and each of its arguments stands where the phrase has the slot that holds it.
pub spec fn means(glossary: Glossary, wording: Wording, form: Form, block: Block) -> Bool {
  key = known_key(form.words) else return false
  if not is_only_match(glossary.entries, block.entry, wording, key) { return false }

  slots = glossary.entries[block.entry].phrases[wording].slots
  slots.size == form.arguments.size
    and (every slot, _ in block.arguments { slots.has(slot) })
    and every at in 0..slots.size {
      match (form.arguments[at], block.arguments.get(slots[at])) {
        (:literal(written), some(:literal(held))) => written == held
        (:nested(inner), some(:nested(held))) => means(glossary, wording, inner, held)
        else => false
      }
    }
}

// Whether the form, and each form inside it, is spelled exactly as one of the teachers' phrases.
pub spec fn is_teachers_wording(glossary: Glossary, wording: Wording, form: Form) -> Bool {
  (any entry in glossary.entries {
    entry.phrases.get(wording) is some(phrase) and phrase.words == form.words
  })
    and every argument in form.arguments {
      if argument is :nested(inner) { is_teachers_wording(glossary, wording, inner) }
    }
}

// Whether the block, and each block inside it, is in the glossary and fills just its own slots.
pub spec fn fits(glossary: Glossary, block: Block) -> Bool {
  block.entry < glossary.entries.size
    and (every _, phrase in glossary.entries[block.entry].phrases {
      (every slot in phrase.slots { block.arguments.has(slot) })
        and every slot, _ in block.arguments { phrase.slots.has(slot) }
    })
    and every _, value in block.arguments {
      if value is :nested(inner) { fits(glossary, inner) }
    }
}

// Fails with Unreadable unless the form, and each form inside it, matches exactly one phrase.
pub fn read(glossary: Glossary, wording: Wording, form: Form) -> Block {
  claim if succeeds {
    means(glossary, wording, form, result) and fits(glossary, result)
  }

  claim every block: Block {
    if means(glossary, wording, form, block) { succeeds }
  }

  claim if is_complete(glossary.entries, wording) and fails Unreadable(reason) {
    reason is :unknown(_)
  }

  readings = glossary.readings(wording, phrases.key_of(form.words))
  if readings.is_empty() { fail Unreadable.unknown(form.words) }
  [entry] = readings else fail Unreadable.ambiguous(form.words)

  var arguments = Map<Text, Value>()
  for at, slot in glossary.entries[entry].phrases[wording].slots {
    arguments[slot] = match form.arguments[at] {
      :literal(text) => :literal(text)
      :nested(inner) => :nested(read(glossary, wording, inner))
    }
  }

  Block { entry, arguments }
}

// Fails with Unwritable unless the block, and each block inside it, has a phrase all of its own.
pub fn write(glossary: Glossary, wording: Wording, block: Block) -> Form {
  proved require fits(glossary, block)
  claim if succeeds { means(glossary, wording, result, block) }
  claim if succeeds { is_teachers_wording(glossary, wording, result) }
  claim every form: Form {
    if means(glossary, wording, form, block) { succeeds }
  }

  claim if is_complete(glossary.entries, wording) { succeeds }

  entry = block.entry
  phrase = glossary.entries[entry].phrases.get(wording) else fail Unwritable.missing(entry)
  if glossary.readings(wording, phrase.key).size > 1 { fail Unwritable.ambiguous(entry) }

  var arguments = List<Argument>()
  for slot in phrase.slots {
    arguments.push(match block.arguments[slot] {
      :literal(text) => :literal(text)
      :nested(inner) => :nested(write(glossary, wording, inner))
    })
  }

  Form { words: phrase.words, arguments }
}

// Whatever can be translated can be translated back, and is the same block at each stage.
pub proof fn there_and_back(glossary: Glossary, from: Wording, to: Wording, form: Form) {
  claim if read(glossary, from, form) returns block and write(glossary, to, block) returns there {
    read(glossary, to, there) == block
      and read(glossary, from, write(glossary, from, read(glossary, to, there))) == block
  }

  if read(glossary, from, form) returns block and write(glossary, to, block) returns there {
    if read(glossary, to, there) returns again {
      has_one_meaning(glossary, to, there, again, block)
      means_equal_block(glossary, from, form, block, again)
      if write(glossary, from, again) returns back and read(glossary, from, back) returns last {
        means_equal_block(glossary, from, back, again, block)
        has_one_meaning(glossary, from, back, last, block)
      }
    }
  }
}
