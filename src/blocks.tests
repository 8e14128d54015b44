import ./glossary_file
import ./syntax

const sample: Str = embed "../examples/glossary.csv"

fn read_line(wording: Wording, line: Str) -> Block {
  read(glossary_file.parse(sample), wording, syntax.parse(line).0)
}

fn reword(from: Wording, to: Wording, line: Str) -> Text {
  var output = ""
  write(glossary_file.parse(sample), Column { wording: to }, read_line(from, line))
    .print(edit output)
  output
}

test "each argument is held under its slot's name" {
  arguments = Map.of_pairs<Text, Value>([("variable", :literal("[a]")), ("value", :literal("(1)"))])
  expect read_line(:english, "set [a] to (1)") == Block { entry: 4, arguments }
  expect read_line(:roman, "(1) astâ [a]") == Block { entry: 4, arguments }
}

test reword {
  :english, :roman, `say "hi" (2) times`          => `(2)-wâw "hi" itwê`
  :english, :roman, "set [a] to (set [b] to (1))" => "((1) astâ [b]) astâ [a]"
  :roman, :syllabics, "(1) ohci (6) isko otina"   => "(1) ᐅᐦᒋ (6) ᐃᐢᑯ ᐅᑎᓇ"
  :syllabics, :english, "[start]ᐚᐤ   \"ᒫᒋᐦᑖ\"ᐃᑘ"  => `say "ᒫᒋᐦᑖ" [start] times`
  :roman, :english, "[a\u{302}] asta\u{302} ()"   => "set () to [a\u{302}]"
}

test "a phrase that matches no block, or several, isn't read" {
  expect read_line(:english, "move (hop) steps") fails Unreadable.unknown(["hop"])
  expect read_line(:english, "move steps") fails Unreadable.unknown(["move steps"])
  expect read_line(:roman, "(nakî) tahkoskê") fails Unreadable.ambiguous(["nakî"])
}

test "a block that has no phrase of its own isn't written" {
  expect reword(:english, :syllabics, "move (jump) steps") fails Unwritable.missing(6)
  expect reword(:english, :roman, "pause") fails Unwritable.ambiguous(["nakî"])
}
