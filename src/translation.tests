import ./glossary_file
import ./testing/answers { with_lines }

const sample: Str = embed "../examples/glossary.csv"
const english: Str = embed "../examples/rabbit.txt"

const syllabics = """
  // Wâpos the rabbit
  ᒫᒋᐦᑖ
    ((1) ᐅᐦᒋ (6) ᐃᐢᑯ ᐅᑎᓇ) ᐊᐢᑖ [ᐚᐳᐢ hops]
    [ᐚᐳᐢ hops]ᐚᐤ ᑮᐦᑤᒼ  // repeat isn't translated here
      (10) ᑕᐦᑯᐢᑫ
      (2)ᐚᐤ "tânisi, start!" ᐃᑘ

  """

fn with_sample(from: Wording, to: Wording, lesson: Str) -> Text {
  translate(glossary_file.parse(sample), from, Column { wording: to }, lesson)
}

fn complaints(from: Wording, to: Wording, lesson: Str) -> List<Text> {
  _ = with_sample(from, to, lesson) catch refusal { return with_lines(refusal.problems) }
  []
}

test "a lesson goes around all three wordings, and comes back as it was" {
  expect with_sample(:english, :syllabics, english) == syllabics
  expect with_sample(:roman, :english, with_sample(:syllabics, :roman, syllabics)) == english
}

test "layout is kept, and the spacing inside a phrase becomes the glossary's" {
  expect with_sample(:english, :roman, "") == ""
  expect with_sample(:english, :roman, "\u{feff}start \r\n \r\n\tmove(1)   steps//a\u{302} \rjump")
    == "\u{feff}mâcihtâ \r\n \r\n\t(1) tahkoskê//a\u{302} \rkwâskohti"
}

test "every line that can't be translated is reported" {
  expect complaints(:english, :syllabics, "start\n\n  jump\n  move ( hop (1) ) steps\n  pause") == [
    `3: there's no syllabics phrase for glossary row 8 ("jump", "kwâskohti")`,
    `4: no english phrase matches "hop {}"`,
    `5: the syllabics phrase "ᓇᑮ" could mean glossary row 9 ("stop", "nakî")`
      + ` or row 10 ("pause", "nakî")`,
  ]
}

test "a phrase with two readings isn't guessed at, even if both would be written alike" {
  expect complaints(:roman, :syllabics, "nakî") == [
    `1: the roman phrase "nakî" could mean glossary row 9 ("stop", "ᓇᑮ") or row 10 ("pause", "ᓇᑮ")`,
  ]
}

test "a near miss is suggested, and never translated" {
  expect complaints(:roman, :english, "macihta")
    == [`1: no roman phrase matches "macihta". Did you mean the roman phrase "mâcihtâ"?`]
}

test "a long number, or one with both points and commas, is copied exactly" {
  number = each("(1,000,000.25)", "( -123456789012345678901234567890 )", "(+1.000,5)")
  expect with_sample(:english, :roman, "move {number} steps\n") == "{number} tahkoskê\n"
}

type Mark = Int where 0 <= it < 12  // A digit, a point or a comma.

test "every number that's written by the rule is copied exactly, at any depth" (
  before: List<Mark>,
  digit: Mark,
  after: List<Mark>,
  copies: u8,
) {
  marks = (before + [digit % 10] + after).map(mark => "{"0123456789.,"[mark..mark + 1]}").join("")
  space = each("", " ")
  number = "({space}{each("", "+", "-")}{marks.repeat(copies + 1)}{space})"
  expect with_sample(:english, :roman, "say {number} (move {number} steps) times")
    == "({number} tahkoskê)-wâw {number} itwê"
}

const number_hint = "A number goes in parentheses, with only digits, points and commas after any"
  + " + or -, as in (-2.5)."

test "what's nearly a number is refused, and told what a number may have" {
  text = each("1 000", "1/2", "1e3")
  expect complaints(:english, :roman, "move ({text}) steps")
    == ["1: no english phrase matches \"{text}\". {number_hint}"]
}

table Numeral | text: Str   | is_allowed: Bool {
  digit       | "7"         | true
  point       | "."         | true
  comma       | ","         | true
  space       | " 0"        | false
  thin_space  | "\u{202f}0" | false
  slash       | "/2"        | false
  letter      | "e"         | false
  sign        | "-"         | false
  percent     | "%"         | false
  other_digit | "٣"         | false
}

test "a number is only refused for breaking the hint's rule, and is accepted once it's followed" (
  rest: List<Numeral>,
  has_parentheses: Bool,
) {
  start = each("1", "-1", "+1")
  typed = start + rest.map(numeral => numeral.text).join("")
  mended = start + rest.filter(numeral => numeral.is_allowed).map(numeral => numeral.text).join("")
  expect with_sample(:english, :roman, "move ({mended}) steps") == "({mended}) tahkoskê"
  if has_parentheses and typed == mended { return }

  lesson = if has_parentheses { "move ({typed}) steps" } else { "move {typed} steps" }
  expect complaints(:english, :roman, lesson) is [complaint] and complaint.ends_with(number_hint)
}

test "a refused line names the first few blocks that share its phrase, and counts the rest" {
  glossary = glossary_file.parse("syllabics,roman,english" + "\n,TODO,".repeat(300))
  message = `the roman phrase "TODO" could mean glossary row 2 or row 3 or row 4`
    + " or 297 more, which the check command lists"
  expect translate(glossary, :roman, Column { wording: :english }, "TODO") fails refusal
    and refusal == Refusal.at(1, message)
}

// Each row is `pattern`, with its own number in place of #.
fn message_size(pattern: Str, row_count: Int, from: Wording, to: Wording, lesson: Str) -> Int {
  var rows = "syllabics,roman,english"
  for row in 0..row_count { rows.add("\n" + pattern.replace("#", "{row}")) }
  _ = translate(glossary_file.parse(rows), from, Column { wording: to }, lesson) catch refusal {
    return refusal.problems.sum(problem => problem.message.size)
  }

  0
}

test "no refusal gets longer as the glossary does" {
  pattern = each("a#,a,", "a,a,a", "a#,A,a#")
  lesson = each("a", "a0", "A0", "b")
  (from, to) = (each(Wording.all), each(Wording.all))
  expect message_size(pattern, 90, from, to, lesson) == message_size(pattern, 20, from, to, lesson)
}

test "a block with no usable spelling is refused for the first one that was tried" {
  glossary = glossary_file.parse(
    "roman:a,roman:b,roman,english,syllabics,roman:c,roman:empty\n"
      + `{x} k {y},{x} m {y},,f {x} {y},,{y}m{x},`
      + "\n"
      + `{x} k {y},{y} k {x},,,,,`
  )
  shared = `the roman phrase "{} k {}" could mean glossary row 2 ("f {x} {y}") or row 3`
  (to, message) = each(
    ("roman", shared),
    ("roman:empty", shared),
    ("roman:b", `the roman phrase "{} m {}" has its slots in different orders in glossary row 2`),
    ("roman:c", `the roman phrase "{}m{}" has its slots in different orders in glossary row 2`),
    ("syllabics", `there's no syllabics phrase for glossary row 2 ("{x} k {y}", "f {x} {y}")`),
  )
  column = Column.from_title(to) else panic("expected a column")
  expect translate(glossary, :english, column, "f (1) (2)") fails refusal
    and refusal == Refusal.at(1, message)
}
