import ./columns { Column }
import ./glossary_file
import ./testing/answers { seen_with_cell }
import ./testing/characters { SoftBreak, disguises }
import ./testing/sheets { ErrorValue }
import ./translation

fn phrase_in(cell: Str) -> Phrase { parse(cell) else panic("expected a phrase") }

fn key(cell: Str) -> Key { phrase_in(cell).key }

test "a phrase is split at its slots, and keeps the teachers' spelling" {
  phrase = phrase_in(` { count }-wâw  {ᑮᑿᕀ} ` + "ᑳ\u{202f}ᐃᑘ\n")
  expect phrase.words == ["", "-wâw  ", " ᑳ\u{202f}ᐃᑘ"] and phrase.slots == ["count", "ᑮᑿᕀ"]
  expect phrase.text() == `{count}-wâw  {ᑮᑿᕀ} ` + "ᑳ\u{202f}ᐃᑘ"
}

test "an emoji keeps its invisible characters" {
  text = each("➡\u{fe0f}", "🧑\u{200d}🏫 a", "1\u{fe0f}\u{20e3}")
  expect phrase_in(text).text() == text
}

test "punctuation and digits are words" {
  text = each(`{a} / {b}`, `item # of {a}`, `10 ^ {a}`, `{a} < {b}?`, `{a}{b}`, `-{a}`, `{a}`)
  expect phrase_in(text).text() == text
}

test "a phrase that couldn't be read back from a lesson is refused" {
  expect parse(each(`a {b`, `a }`, `{a{b}}`, `{a}}`)) fails Mistake.unpaired_brace
  expect parse(`a { }`) fails Mistake.unnamed_slot
  expect parse(`{â} {a` + "\u{302}}") fails Mistake.repeated_slot
}

test "a phrase can't use a lesson's own punctuation" {
  expect parse(each("a (b)", "a ]", `"a"`)) fails Mistake.bracket
  expect parse(each("a // b", "a /")) fails Mistake.slash
  expect parse(" -10 ") fails Mistake.number
  expect parse(each("a\nb", "a\tb", "\u{202e}a")) fails Mistake.control
}

test "a soft line break is dropped at either end of a cell, and refused inside it" {
  soft = each(SoftBreak.all).text
  expect phrase_in("{soft}a b{soft}").text() == "a b"
  expect parse("a{soft}b") fails Mistake.control
}

test "spacing, slot names and the encoding of an accent don't change the key" {
  expect key(`{a}-wâw ᑳ ᐃᑘ`) == key(`{b} -wa` + "\u{302}w   ᑳ\u{202f}ᐃᑘ")
}

test "vowel length, case, word breaks and the places of slots do change the key" {
  other = each(`nipiy {a}`, `nīpiy {a}`, `Nîpiy {a}`, `nî piy {a}`, `{a} nîpiy`, `nîpiy {a} {b}`)
  expect key(other) != key(`nîpiy {a}`)
}

test "the syllabics hyphen is a character of its own" {
  expect key("ᑳ᐀ᓇᑮᐟ") != key(each("ᑳ-ᓇᑮᐟ", "ᑳᓇᑮᐟ", "ᑳ ᓇᑮᐟ"))
}

test "spellings that only the teachers could call the same have different keys" {
  (a, b) = each(("ᐘ", "ᐊᐧ"), ("ᐗ", "ᐧᐊ"), ("ê-nipât", "ênipât"), ("ê-nipât", "ê nipât"))
  expect key(a) != key(b)
}

// The program composes accents, so this compares by taking them apart.
test "any other character is accepted, and if it shows, only matches another encoding of itself" {
  var first_with_key = Map<Key, Text>()
  for code in 0..=0xffff {
    c = Char.of(u32(code)) else continue
    if c is '(' | ')' | '[' | ']' | '{' | '}' | '"' or c.is_unsafe_to_print() { continue }

    spelling = "a{c}b"
    if unicode.is_default_ignorable(c) {
      expect key(spelling) == key("ab")
      continue
    }

    plain = if c.is_space() { "a b" } else { unicode.nfd(spelling) }
    expect key(spelling) == key(plain) and key(spelling) != key("ab")
    expect first_with_key.get_or_insert(key(spelling), plain) == plain
  }
}

table Scrap | text: Str {
  word      | "a"
  digit     | "1"
  minus     | "-"
  space     | "\u{a0}"
  accent    | "\u{302}"
  slash     | "/"
  backslash | "\\"
  open      | "("
  quote     | "\"\""
  break     | "\r"
  mark      | "\u{feff}"
}

// Uses `before` and `after` around a slot, and as a phrase with no slot, if the glossary lets it.
fn try_phrases(before: Str, after: Str) {
  table_text = "english,roman,syllabics\nf \{x},\"{before}\{x}{after}\",\ng,\"{after}{before}\","
  glossary = glossary_file.parse(table_text) catch _ { return }
  if glossary.entries[1].first_spelling(:roman) is not none {
    lesson = "g// a\n f (f (g))// b\n f \"c\"\nf (1)\nf ()"
    there = translation.translate(glossary, :english, Column { wording: :roman }, lesson)
    expect translation.translate(glossary, :roman, Column { wording: :english }, there) == lesson
  }
}

test "any phrase that the glossary accepts can be read back" (left: List<Scrap>, right: Scrap?) {
  try_phrases(left.first_items(3).map(scrap => scrap.text).join(""), right?.text else "")
}

test "so can one that has any characters at all" (before: Text, after: Text) {
  try_phrases(before.replace(`"`, `""`), after.replace(`"`, `""`))
}

test "an error value is treated as an empty cell is, whatever can't be seen in or around it" {
  (error, space) = (each(ErrorValue.all).text, each("", " ", "\t\u{a0}", "\u{b}"))
  rival = each("a", `a {x}`)
  for cell in ["{space}{error}{space}"] + disguises("{space}{error}{space}") {
    expect seen_with_cell(cell, rival) == seen_with_cell("", rival)
  }
}

test "a row that has only error values is skipped" {
  error = each(ErrorValue.all).text
  glossary = glossary_file.parse("english,roman,syllabics,roman:a\n{error},,{error},{error}")
  expect glossary.entries.is_empty()
}

test "a cell that's only like an error value is still a phrase" {
  error = each(ErrorValue.all).text
  cell = each(
    error.lower_ascii(),
    error[1..],
    error.replace("#", "# "),
    "{error} a",
    "a {error}",
    "{error}{error}",
    "{error}\{x}",
    "TODO",
    "?",
    "#NA",
    "#REF",
    "#CALC!",
    "####",
  )
  glossary = glossary_file.parse("english,roman,syllabics\n,{cell},")
  expect glossary.entries[0].first_spelling(:roman)?.phrase.text() == cell
}
