// One phrase of the glossary, such as `repeat {count} times`.
import unicode
import ./syntax

// `words` has the text before each slot, and then that after the last, as the teachers spelled it.
pub type Phrase {
  pub readonly words: List<Text>,
  pub readonly slots: List<Text>,
  pub readonly key: Key,
} where words.size == slots.size + 1
  claim known_key(@words) == @key and @key.size == @words.size
  claim every i in 0..@slots.size {
    every j in 0..i { @slots[j] != @slots[i] }
  }

pub table Mistake | message: Str {
  unpaired_brace  | "its braces don't pair up"
  unnamed_slot    | "a slot has no name"
  repeated_slot   | "two slots have the same name"
  bracket         | "it has one of ( ) [ ] \", which lessons use for arguments"
  slash           | "it has // or ends with /, which could start a comment"
  number          | "it's only a number, so it couldn't be told from an argument"
  control         | "it has a line break, a tab or another control character"
}

// Refuses any phrase that, once it was written into a lesson, would be read as something else.
pub fn parse(cell: Str) -> Phrase {
  require not unicode.trim(cell).is_empty()

  text = unicode.trim(cell)
  if text.chars.any(c => c.is_unsafe_to_print() or c == '\u{feff}') { fail Mistake.control }
  if text.find_in(syntax.brackets) is not none { fail Mistake.bracket }
  if text.contains(syntax.comment_mark) or text.ends_with("/") { fail Mistake.slash }
  if syntax.is_number(text) { fail Mistake.number }

  var words = List<Text>(), slots = List<Text>(), rest = text
  loop {
    (before, opened) = rest.cut('{')
    if before.has('}') { fail Mistake.unpaired_brace }
    words.push(before)

    inside = opened else return Phrase { words, slots, key: key_of(words) }
    (name, some(after)) = inside.cut('}') else fail Mistake.unpaired_brace
    if name.has('{') { fail Mistake.unpaired_brace }

    slot = normalize(name)
    if slot.is_empty() { fail Mistake.unnamed_slot }
    if slots.has(slot) { fail Mistake.repeated_slot }
    slots.push(slot)
    rest = after
  }
}

// The phrase as it's written in the glossary.
pub fn Phrase.text(self) -> Text {
  var text = @words[0]
  for at, slot in @slots { text.add("\{{slot}}{@words[at + 1]}") }
  text
}

// What a reader sees of a phrase: its words and where its slots are, but not their names. A block
// in a lesson matches the phrases that have its key.
pub type Key = List<Text>

pub fn key_of(words: [Text]) -> Key {
  claim result.size == words.size

  words.map(part => normalize(part))
}

// `key_of`, for proofs about trees. They can't assume that a call returns, and read one that
// doesn't as none.
pub fn known_key(words: [Text]) -> Key? { key_of(words) }

// Keyboards differ in whether â is one character or two, and in the width of the spaces between
// syllabics. Accents and case are kept, since they can tell two words apart.
fn normalize(text: Str) -> Text { unicode.nfc(unicode.words(text).join(" ")) }
