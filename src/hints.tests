import ./glossary_file
import ./syntax

fn hint(wording: Wording, line: Str) -> Text? {
  rows = "english,roman,syllabics\nrepeat \{n} times,\{n}-wâw kîhtwâm,\nmina,mîna,ᒦᓇ"
  Hints.new(glossary_file.parse(rows)).suggest(wording, syntax.parse(line).0.words)
}

test "a slip in accents, case, spaces or hyphens gets the teachers' spelling" {
  line = each("(2)-wāw kīhtwām", "(2)-waw Kihtwam", "(2) wâw kîht wâm")
  expect hint(:roman, line) == `Did you mean the roman phrase "{n}-wâw kîhtwâm"?`
}

test hint {
  :english, "ᒦᓇ"             => `Did you mean the syllabics phrase "ᒦᓇ"?`
  :english, "Mina"           => `Did you mean the english phrase "mina"?`
  :roman, "Mina"             => `Did you mean the roman phrase "mîna"?`
  :english, "repeat 2 times" => "A number goes in parentheses, with only digits, points and commas after any + or -, as in (-2.5)."
  :english, "repeat times"   => none
  :syllabics, "ᒥᓇ"           => none
}

test "a hint draws on every spelling, and prefers a row's first" {
  rows = "roman:macrons,english,roman,syllabics,english:other\nnakī,stop,nakî,,halt"
  hints = Hints.new(glossary_file.parse(rows))
  expect hints.suggest(each(Wording.all), ["Halt"]) == `Did you mean the english phrase "halt"?`
  expect hints.suggest(:roman, ["naki"]) == `Did you mean the roman phrase "nakî"?`
}

test "a hint tries the lesson's own wording first, even in a later row" {
  hints = Hints.new(glossary_file.parse("english,roman,syllabics\nmina,a,b\nc,mîna,d"))
  expect hints.suggest(:english, ["Mina"]) == `Did you mean the english phrase "mina"?`
  expect hints.suggest(each(:roman, :syllabics), ["mina"])
    == `Did you mean the roman phrase "mîna"?`
}

// What may stand at a joint of a phrase.
table Joint        | text: Str {
  nothing          | ""
  space            | " "
  hyphen           | "-"
  typeset_hyphen   | "\u{2010}"
  syllabics_hyphen | "\u{1400}"
}

fn jointed(joints: [Joint; 4], slot: Str) -> Text {
  "{joints[0].text}{slot}{joints[1].text}ᑳ{joints[2].text}nakît{joints[3].text}"
}

test "a hint is given whichever hyphens the teachers and the learner used" (
  taught: [Joint; 4],
  typed: [Joint; 4],
  expected: Wording,
) {
  phrase = jointed(taught, `{n}`).trim()
  hints = Hints.new(glossary_file.parse("english,roman,syllabics\n,,{phrase}"))
  expect hints.suggest(expected, syntax.parse(jointed(typed, "(1)")).0.words)
    == "Did you mean the syllabics phrase \"{phrase}\"?"
}
