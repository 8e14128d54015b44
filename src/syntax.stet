// The punctuation of one block: where its words and its arguments are. Nothing here knows the
// glossary, so what counts as a learner's own text can't depend on the wording.
import scan
import unicode
import ./blanks

// A block as it's written. `words` has the text before each argument, and then that after the last,
// so `move (10) steps` has the words "move " and " steps".
pub data Form { words: List<Text>, arguments: List<Argument> }
  where words.size == arguments.size + 1

// A literal is a name, a string, a number or a blank. It's kept as typed, with its brackets.
pub type Argument = literal(Text) | nested(Form)

pub table Mistake | message: Str {
  unclosed_block  | "a ( has no )"
  unclosed_name   | "a [ has no ]"
  unclosed_string | "a string has no closing \""
  unopened_block  | "a ) has no ("
  unopened_name   | "a ] has no ["
  too_deep        | "brackets are nested too deeply"
}

pub const comment_mark = "//"
pub const brackets = ascii_set("()[]\"")

const word_ends = ascii_set("()[]\"/")
const string_ends = ascii_set("\"\\")
const number_marks = ascii_set("0123456789.,")

// A form's characters, in the order that they're written.
pub spec fn text_of(form: Form) -> [u8] {
  count = form.arguments.size
  text_before(form.words, form.arguments, count) + form.words[count].bytes
}

// The first `count` arguments, each after its words.
pub spec fn text_before(words: [Text], arguments: [Argument], count: Int) -> [u8] {
  if not (0 < count <= min(words.size, arguments.size)) { return [] }
  text_before(words, arguments, count - 1) + words[count - 1].bytes + match arguments[count - 1] {
    :literal(text) => text.bytes
    :nested(inner) => "(".bytes + text_of(inner) + ")".bytes
  }
}

// Whether each name, string and number is whole in a literal, with none of it among the words, and
// no literal has anything else. That goes for each form inside this one too, and none of those is
// really a number or a blank.
pub spec fn is_well_split(form: Form) -> Bool {
  (every words in form.words { is_only_words(words) })
    and every argument in form.arguments { is_argument(argument) }
}

spec fn is_argument(argument: Argument) -> Bool {
  match argument {
    :literal(text) => is_literal(text)
    :nested(inner) => is_well_split(inner)
      and not (inner.arguments.is_empty() and is_number_or_blank(inner.words[0]))
  }
}

// Nothing here could start or end an argument, or start a comment.
pub spec fn is_only_words(text: [u8]) -> Bool {
  every at in 0..text.size {
    text[at] is not '(' | ')' | '[' | ']' | '"'
      and not (at > 0 and text[at - 1] == '/' and text[at] == '/')
  }
}

// Whether the last words would end with the first slash of a comment.
pub spec fn splits_comment(words: [Text], rest: [u8]) -> Bool {
  words.last() is some(last) and last.ends_with("/") and rest.starts_with("/")
}

// A name ends at its first ], and a string at its first quote that has no backslash to escape it.
spec fn is_literal(text: Str) -> Bool {
  last = text.size - 1
  last > 0 and match text[0] {
    '[' => every at in 1..=last { (text[at] == ']') == (at == last) }
    '"' => every at in 1..=last { is_closing_quote(text, at) == (at == last) }
    '(' => text[last] == ')' and is_number_or_blank(text[1..last])
    else => false
  }
}

spec fn is_number_or_blank(inside: Str) -> Bool {
  unicode.trim(inside).is_empty() or spells_number(unicode.trim(inside))
}

// Digits, with any points and commas, after an optional sign.
spec fn spells_number(text: [u8]) -> Bool {
  (any byte in text { byte is '0'..='9' }) and every at, byte in text {
    byte is '0'..='9' | '.' | ',' or (at == 0 and byte is '+' | '-')
  }
}

spec fn is_closing_quote(text: [u8], at: Int) -> Bool {
  0 <= at < text.size and text[at] == '"' and not ends_in_escape(text[..at])
}

// Whether the text ends with an odd number of backslashes.
spec fn ends_in_escape(text: [u8]) -> Bool {
  text.last() == '\\' and not ends_in_escape(text[..text.size - 1])
}

// Whether the form, or one inside it, has a stray break: a soft line break that could hide a block.
// That's any outside a name or a string, and any in a name that seems to have lost its ].
pub spec fn has_stray_break(form: Form) -> Bool {
  (any words in form.words { blanks.has_soft_break(words) }) or any argument in form.arguments {
    match argument {
      :literal(text) if text.get(0) == '[' => swallows_name(text)
      :literal(text) => text.get(0) != '"' and blanks.has_soft_break(text)
      :nested(inner) => has_stray_break(inner)
    }
  }
}

// Whether another name seems to start inside this one, on what looks like a later line.
spec fn swallows_name(name: [u8]) -> Bool {
  any at in 0..name.size { name[at] == '[' and blanks.has_soft_break(name[..at]) }
}

// Reads the block that a line starts with. Also returns the rest, which is empty or a comment.
pub fn parse(line: Str) -> (Form, Str) {
  claim if succeeds { text_of(result.0) + result.1.bytes == line.bytes }
  claim if succeeds {
    is_well_split(result.0) and not splits_comment(result.0.words, result.1)
  }

  claim if succeeds { result.1.is_empty() or result.1.starts_with("//") }

  var input = scan.new(line)
  form = parse_form(edit input) catch TooDeep {} { fail Mistake.too_deep }
  if input.eat(")") { fail Mistake.unopened_block }
  (form, input.rest)
}

// Whether the scanner has read the start of this line, and has the remainder left.
spec fn is_reading(input: scan.Scanner, line: Str) -> Bool {
  input.text == line and input.rest.bytes == line.bytes[line.size - input.rest.size..]
}

// Stops at a closing parenthesis, a comment or the end of the line.
fn parse_form(edit input: scan.Scanner) -> Form {
  max_depth 1000  // Far deeper input would overflow the stack.
  proved require is_reading(input, input.text)
  claim if succeeds { is_reading(input, old input.text) }
  claim if succeeds { text_of(result) + input.rest.bytes == (old input.rest).bytes }
  claim if succeeds { is_well_split(result) and is_after_words(input.rest) }
  claim if succeeds { not splits_comment(result.words, input.rest) }
  claim if succeeds { input.rest.is_empty() or input.rest[0] is ')' | '/' }

  var words: List<Text> = [eat_words(edit input)], arguments = List<Argument>()
  while input.peek_byte() is some(next) and next is not ')' | '/' {
    invariant is_reading(input, old input.text) and words.size == arguments.size + 1

    spec done = text_before(words, arguments, arguments.size) + words[arguments.size].bytes

    invariant done + input.rest.bytes == (old input.rest).bytes
    invariant is_after_words(input.rest) and every part in words { is_only_words(part) }
    invariant not splits_comment(words, input.rest)
    invariant every argument in arguments { is_argument(argument) }

    start = input.offset()
    if eat_literal(edit input) {
      arguments.push(:literal(input.text_since(start)))
    } else if input.eat("(") {
      arguments.push(:nested(parse_form(edit input)))
      if not input.eat(")") { fail Mistake.unclosed_block }
    } else {
      fail Mistake.unopened_name
    }

    words.push(eat_words(edit input))
  }

  Form { words, arguments }
}

spec fn is_after_words(rest: Str) -> Bool {
  rest.is_empty() or rest.starts_with("//") or rest[0] is '(' | ')' | '[' | ']' | '"'
}

// Stops at a bracket, a quote, a comment or the end of the line. A single slash is a word.
fn eat_words(edit input: scan.Scanner) -> Text {
  proved require is_reading(input, input.text)
  claim is_reading(input, old input.text)
  claim result.bytes + input.rest.bytes == (old input.rest).bytes
  claim is_only_words(result) and is_after_words(input.rest)
  claim not (result.ends_with("/") and input.rest.starts_with("/"))

  start = input.offset()
  loop {
    invariant is_reading(input, old input.text) and start <= input.offset()
    invariant is_only_words(input.text.bytes[start..input.offset()])
    invariant if start < input.offset() { not input.rest.starts_with("/") }

    _ = input.eat_until_one_of(word_ends)
    if input.rest.starts_with(comment_mark) or not input.eat("/") { return input.text_since(start) }
  }
}

spec fn starts_with_number_or_blank(text: Str) -> Bool {
  end = text.find(')') else return false
  text[0] == '(' and is_number_or_blank(text[1..end])
}

// Returns false, and consumes nothing, unless a literal comes next.
fn eat_literal(edit input: scan.Scanner) -> Bool {
  proved require is_reading(input, input.text)
  claim is_reading(input, old input.text) and input.rest.size <= old input.rest.size
  claim if succeeds and not result { input.rest == old input.rest }
  claim if succeeds and result { is_literal(input.text_since(old input.offset())) }
  claim if starts_with_number_or_blank(old input.rest) { succeeds and result }

  if input.eat("[") {
    _ = input.eat_until(']')
    if not input.eat("]") { fail Mistake.unclosed_name }
    return true
  }

  if input.eat("\"") {
    loop {
      spec eaten = (old input.rest).bytes[..old input.rest.size - input.rest.size]

      invariant is_reading(input, old input.text) and input.rest.size < old input.rest.size
      invariant not ends_in_escape(eaten)
      invariant every at in 1..eaten.size { not is_closing_quote(old input.rest, at) }

      _ = input.eat_until_one_of(string_ends)
      if input.eat("\"") { return true }
      if not input.eat("\\") or input.next() is none { fail Mistake.unclosed_string }
    }
  }

  var ahead = input
  if not ahead.eat("(") { return false }
  inside = unicode.trim(ahead.eat_until_one_of(brackets))
  if not (ahead.eat(")") and (inside.is_empty() or is_number(inside))) { return false }
  input = ahead
  true
}

// Numbers are only copied, so any use of points and commas will do.
pub fn is_number(text: Str) -> Bool {
  claim result == spells_number(text)

  digits = text.strip_prefix("-") else text.trim_prefix("+")
  digits.bytes.all(byte => number_marks.has(byte)) and digits.bytes.any(byte => byte.is_digit())
}

pub fn Form.first_stray_break(self) -> Char? {
  claim (result is not none) == has_stray_break(self)

  for at, argument in @arguments {
    found = blanks.first_soft_break(@words[at]) else match argument {
      :literal(name) if name.get(0) == '[' => break_before_bracket(name)
      :literal(string) if string.get(0) == '"' => none
      :literal(number) => blanks.first_soft_break(number)
      :nested(form) => form.first_stray_break()
    }

    if found is not none { return found }
  }

  blanks.first_soft_break(@words[@arguments.size])
}

// A soft line break with a [ after it may have ended a line whose name wasn't closed.
fn break_before_bracket(name: Str) -> Char? {
  claim (result is not none) == swallows_name(name)

  last = try name.find_last('[')
  blanks.first_soft_break(name[..last])
}

pub fn Form.print(self, edit output: Text) {
  claim output.bytes == (old output).bytes + text_of(self)

  for at, argument in @arguments {
    output.add(@words[at])
    match argument {
      :literal(text) => output.add(text)
      :nested(form) => {
        output.add("(")
        form.print(edit output)
        output.add(")")
      }
    }
  }

  output.add(@words[@arguments.size])
}
