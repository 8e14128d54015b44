// The punctuation of one block: where its words and its arguments are. Nothing here knows the
// glossary, so what counts as a learner's own text can't depend on the wording.
import scan
import unicode

// A block as it's written. `words` has the text before each argument, and then that after the last,
// so `move (10) steps` has the words "move " and " steps".
pub data Form { words: List<Text>, arguments: List<Argument> }
  where words.size == arguments.size + 1

// A literal is a name, a string, a number or a blank. It's kept as typed, with its brackets.
pub type Argument = literal(Text) | nested(Form)

pub table Mistake | message: Str {
  unclosed_block  | "a ( has no )"
  unclosed_name   | "a [ has no ]"
  unclosed_string | "a string has no closing \""
  unopened_block  | "a ) has no ("
  unopened_name   | "a ] has no ["
  too_deep        | "brackets are nested too deeply"
}

pub const comment_mark = "//"
pub const brackets = ascii_set("()[]\"")

const word_ends = ascii_set("()[]\"/")
const string_ends = ascii_set("\"\\")
const number_marks = ascii_set("0123456789.,")

// A form's characters, in the order that they're written.
pub spec fn text_of(form: Form) -> [u8] {
  count = form.arguments.size
  text_before(form.words, form.arguments, count) + form.words[count].bytes
}

// The first `count` arguments, each after its words.
pub spec fn text_before(words: [Text], arguments: [Argument], count: Int) -> [u8] {
  if not (0 < count <= min(words.size, arguments.size)) { return [] }
  text_before(words, arguments, count - 1) + words[count - 1].bytes + match arguments[count - 1] {
    :literal(text) => text.bytes
    :nested(inner) => "(".bytes + text_of(inner) + ")".bytes
  }
}

// Reads the block that a line starts with. Also returns the rest, which is empty or a comment.
pub fn parse(line: Str) -> (Form, Str) {
  claim if succeeds { text_of(result.0) + result.1.bytes == line.bytes }

  var input = scan.new(line)
  form = parse_form(edit input) catch TooDeep {} { fail Mistake.too_deep }
  if input.eat(")") { fail Mistake.unopened_block }
  (form, input.rest)
}

// Whether the scanner has read the start of this line, and has the remainder left.
spec fn is_reading(input: scan.Scanner, line: Str) -> Bool {
  input.text == line and input.rest.bytes == line.bytes[line.size - input.rest.size..]
}

// Stops at a closing parenthesis, a comment or the end of the line.
fn parse_form(edit input: scan.Scanner) -> Form {
  max_depth 1000  // Far deeper input would overflow the stack.
  proved require is_reading(input, input.text)
  claim if succeeds { is_reading(input, old input.text) }
  claim if succeeds { text_of(result) + input.rest.bytes == (old input.rest).bytes }

  var words: List<Text> = [eat_words(edit input)], arguments = List<Argument>()
  while input.peek_byte() is some(next) and next is not ')' | '/' {
    invariant is_reading(input, old input.text) and words.size == arguments.size + 1

    spec done = text_before(words, arguments, arguments.size) + words[arguments.size].bytes

    invariant done + input.rest.bytes == (old input.rest).bytes

    start = input.offset()
    if eat_literal(edit input) {
      arguments.push(:literal(input.text_since(start)))
    } else if input.eat("(") {
      arguments.push(:nested(parse_form(edit input)))
      if not input.eat(")") { fail Mistake.unclosed_block }
    } else {
      fail Mistake.unopened_name
    }

    words.push(eat_words(edit input))
  }

  Form { words, arguments }
}

// Stops at a bracket, a quote, a comment or the end of the line. A single slash is a word.
fn eat_words(edit input: scan.Scanner) -> Text {
  proved require is_reading(input, input.text)
  claim is_reading(input, old input.text)
  claim result.bytes + input.rest.bytes == (old input.rest).bytes

  start = input.offset()
  loop {
    _ = input.eat_until_one_of(word_ends)
    if input.rest.starts_with(comment_mark) or not input.eat("/") { return input.text_since(start) }
  }
}

// Returns false, and consumes nothing, unless a literal comes next.
fn eat_literal(edit input: scan.Scanner) -> Bool {
  proved require is_reading(input, input.text)
  claim is_reading(input, old input.text) and input.rest.size <= old input.rest.size
  claim if succeeds and not result { input.rest == old input.rest }

  if input.eat("[") {
    _ = input.eat_until(']')
    if not input.eat("]") { fail Mistake.unclosed_name }
    return true
  }

  if input.eat("\"") {
    loop {
      _ = input.eat_until_one_of(string_ends)
      if input.eat("\"") { return true }
      if not input.eat("\\") or input.next() is none { fail Mistake.unclosed_string }
    }
  }

  var ahead = input
  if not ahead.eat("(") { return false }
  inside = unicode.trim(ahead.eat_until_one_of(brackets))
  if not (ahead.eat(")") and (inside.is_empty() or is_number(inside))) { return false }
  input = ahead
  true
}

// Numbers are only copied, so any use of points and commas will do.
pub fn is_number(text: Str) -> Bool {
  digits = text.strip_prefix("-") else text.trim_prefix("+")
  digits.bytes.all(byte => number_marks.has(byte)) and digits.bytes.any(byte => byte.is_digit())
}

pub fn Form.print(self, edit output: Text) {
  claim output.bytes == (old output).bytes + text_of(self)

  for at, argument in @arguments {
    invariant output.bytes == (old output).bytes + text_before(@words, @arguments, at)

    output.add(@words[at])
    match argument {
      :literal(text) => output.add(text)
      :nested(form) => {
        output.add("(")
        form.print(edit output)
        output.add(")")
      }
    }
  }

  output.add(@words[@arguments.size])
}
