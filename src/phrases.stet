// One phrase of the glossary, such as `repeat {count} times`.
import unicode
import ./blanks
import ./syntax

// `words` has the text before each slot, and then that after the last, as the teachers spelled it.
pub type Phrase {
  pub readonly words: List<Text>,
  pub readonly slots: List<Text>,
  pub readonly key: Key,
} where words.size == slots.size + 1
  claim known_key(@words) == @key and @key.size == @words.size
  claim every i in 0..@slots.size {
    every j in 0..i { @slots[j] != @slots[i] }
  }

  // Lessons are only read and written with Phrases, so an error value never stands for a block.
  claim if @key is [only] { not is_error_value(only) }

pub table Mistake | message: Str {
  unpaired_brace  | "its braces don't pair up"
  unnamed_slot    | "a slot has no name"
  repeated_slot   | "two slots have the same name"
  bracket         | "it has one of ( ) [ ] \", which lessons use for arguments"
  slash           | "it has // or ends with /, which could start a comment"
  number          | "it's only a number, so it couldn't be told from an argument"
  control         | "it has a line break, a tab or another control character"
}

// Whether this is what a spreadsheet leaves in a cell whose formula went wrong.
fn is_error_value(seen: Str) -> Bool {
  seen is "#N/A" | "#NAME?" | "#REF!" | "#VALUE!" | "#DIV/0!" | "#NUM!" | "#NULL!" | "#SPILL!"
    | "#ERROR!"
}

// Whether the cell has nothing that a teacher wrote.
pub spec fn counts_as_empty(cell: Str) -> Bool {
  blanks.trim(cell).is_empty() or is_error_value(normalize(blanks.trim(cell)))
}

// Whether the text is just the phrase's words, with each slot's name in braces between them.
pub spec fn spells(text: Str, phrase: Phrase) -> Bool {
  any names: List<Text> { spells_with(text, phrase.words, phrase.slots, names) }
}

// `names` has the slots' names as they were typed.
spec fn spells_with(text: Str, words: [Text], slots: [Text], names: [Text]) -> Bool {
  names.size == slots.size
    and words.size == slots.size + 1
    and text.bytes == text_before(words, names, names.size) + words[names.size].bytes
    and have_no_braces(words)
    and have_no_braces(names)
    and every at in 0..names.size { slots[at] == normalize(names[at]) }
}

spec fn have_no_braces(parts: [Text]) -> Bool {
  every part in parts {
    every byte in part.bytes { byte is not '{' | '}' }
  }
}

// The first `count` slots, each after its words.
spec fn text_before(words: [Text], names: [Text], count: Int) -> [u8] {
  if not (0 < count <= min(words.size, names.size)) { return [] }
  slot = `{`.bytes + names[count - 1].bytes + `}`.bytes
  text_before(words, names, count - 1) + words[count - 1].bytes + slot
}

// Returns none for a cell that counts as empty. Refuses any phrase that, once it was written into a
// lesson, would be read as something else.
pub fn parse(cell: Str) -> Phrase? {
  claim (succeeds and result is none) == counts_as_empty(cell)
  claim if succeeds and result is some(phrase) { spells(blanks.trim(cell), phrase) }
  claim if succeeds and result is some(phrase) {
    every part in phrase.words { syntax.is_only_words(part) }
  }

  text = blanks.trim(cell)
  if text.is_empty() { return none }
  seen = normalize(text)
  if is_error_value(seen) { return none }

  if text.chars.any(c => c.is_unsafe_to_print()) { fail Mistake.control }
  if text.find_in(syntax.brackets) is not none { fail Mistake.bracket }

  // `seen` also catches slashes with an invisible character between them. `text` is what's written
  // into lessons, and is tested too because the proof doesn't know that `normalize` keeps a //.
  if text.contains(syntax.comment_mark) { fail Mistake.slash }
  if seen.contains(syntax.comment_mark) or seen.ends_with("/") { fail Mistake.slash }
  if syntax.is_number(seen) { fail Mistake.number }

  prove every at in 1..text.size { not (text[at - 1] == '/' and text[at] == '/') } by {
    prove not appears_at(text, "//", at - 1)
  }

  var words = List<Text>(), slots = List<Text>(), rest = text
  spec var names = List<Text>()
  loop {
    invariant words.size == slots.size and names.size == slots.size
    invariant text_before(words, names, names.size) + rest.bytes == text.bytes
    invariant have_no_braces(words) and have_no_braces(names)
    invariant every at in 0..names.size { slots[at] == normalize(names[at]) }
    invariant syntax.is_only_words(rest) and every part in words { syntax.is_only_words(part) }

    (before, opened) = rest.cut('{')
    if before.has('}') { fail Mistake.unpaired_brace }
    words.push(before)

    prove if opened is none { spells_with(text, words, slots, names) }
    inside = opened else return Phrase { words, slots, key: key_of(words) }
    (name, some(after)) = inside.cut('}') else fail Mistake.unpaired_brace
    if name.has('{') { fail Mistake.unpaired_brace }

    slot = normalize(name)
    if slot.is_empty() { fail Mistake.unnamed_slot }
    if slots.has(slot) { fail Mistake.repeated_slot }
    slots.push(slot)
    spec names += [name]
    rest = after
  }
}

// The phrase as it's written in the glossary.
pub fn Phrase.text(self) -> Text {
  var text = @words[0]
  for at, slot in @slots { text.add("\{{slot}}{@words[at + 1]}") }
  text
}

// What a reader sees of a phrase: its words and where its slots are, but not their names. A block
// in a lesson matches the phrases that have its key.
pub type Key = List<Text>

pub fn key_of(words: [Text]) -> Key {
  claim result.size == words.size

  words.map(part => normalize(part))
}

// `key_of`, for proofs about trees. They can't assume that a call returns, and read one that
// doesn't as none.
pub fn known_key(words: [Text]) -> Key? { key_of(words) }

// Keyboards differ in whether â is one character or two, and in the width of the spaces between
// syllabics. Accents and case are kept, since they can tell two words apart.
pub fn normalize(text: Str) -> Text {
  unicode.nfc(unicode.words(blanks.without_invisible(text)).join(" "))
}
