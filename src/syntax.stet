// The punctuation of one block: where its words and its arguments are. Nothing here knows the
// glossary, so what counts as a learner's own text can't depend on the wording.
import scan
import unicode

// A block as it's written. `words` has the text before each argument, and then that after the last,
// so `move (10) steps` has the words "move " and " steps".
pub data Form { words: List<Text>, arguments: List<Argument> }
  where words.size == arguments.size + 1

// A literal is a name, a string, a number or a blank. It's kept as typed, with its brackets.
pub type Argument = literal(Text) | nested(Form)

pub table Mistake | message: Str {
  unclosed_block  | "a ( has no )"
  unclosed_name   | "a [ has no ]"
  unclosed_string | "a string has no closing \""
  unopened_block  | "a ) has no ("
  unopened_name   | "a ] has no ["
  too_deep        | "brackets are nested too deeply"
}

pub const comment_mark = "//"
pub const brackets = ascii_set("()[]\"")

const word_ends = ascii_set("()[]\"/")
const string_ends = ascii_set("\"\\")
const number_marks = ascii_set("0123456789.,")

// Reads the block that a line starts with. Also returns the rest, which is empty or a comment.
pub fn parse(line: Str) -> (Form, Str) {
  var input = scan.new(line)
  form = parse_form(edit input) catch TooDeep {} { fail Mistake.too_deep }
  if input.eat(")") { fail Mistake.unopened_block }
  (form, input.rest)
}

// Stops at a closing parenthesis, a comment or the end of the line.
fn parse_form(edit input: scan.Scanner) -> Form {
  max_depth 1000  // Far deeper input would overflow the stack.

  var words: List<Text> = [eat_words(edit input)], arguments = List<Argument>()
  while input.peek_byte() is some(next) and next is not ')' | '/' {
    start = input.offset()
    if eat_literal(edit input) {
      arguments.push(:literal(input.text_since(start)))
    } else if input.eat("(") {
      arguments.push(:nested(parse_form(edit input)))
      if not input.eat(")") { fail Mistake.unclosed_block }
    } else {
      fail Mistake.unopened_name
    }

    words.push(eat_words(edit input))
  }

  Form { words, arguments }
}

// Stops at a bracket, a quote, a comment or the end of the line. A single slash is a word.
fn eat_words(edit input: scan.Scanner) -> Text {
  start = input.offset()
  loop {
    _ = input.eat_until_one_of(word_ends)
    if input.rest.starts_with(comment_mark) or not input.eat("/") { return input.text_since(start) }
  }
}

// Returns false, and consumes nothing, unless a literal comes next.
fn eat_literal(edit input: scan.Scanner) -> Bool {
  if input.eat("[") {
    _ = input.eat_until(']')
    if not input.eat("]") { fail Mistake.unclosed_name }
    return true
  }

  if input.eat("\"") {
    loop {
      _ = input.eat_until_one_of(string_ends)
      if input.eat("\"") { return true }
      if not input.eat("\\") or input.next() is none { fail Mistake.unclosed_string }
    }
  }

  var ahead = input
  if not ahead.eat("(") { return false }
  inside = unicode.trim(ahead.eat_until_one_of(brackets))
  if not (ahead.eat(")") and (inside.is_empty() or is_number(inside))) { return false }
  input = ahead
  true
}

// Numbers are only copied, so any use of points and commas will do.
pub fn is_number(text: Str) -> Bool {
  digits = text.strip_prefix("-") else text.trim_prefix("+")
  digits.bytes.all(byte => number_marks.has(byte)) and digits.bytes.any(byte => byte.is_digit())
}

pub fn Form.print(self, edit output: Text) {
  for at, argument in @arguments {
    output.add(@words[at])
    match argument {
      :literal(text) => output.add(text)
      :nested(form) => {
        output.add("(")
        form.print(edit output)
        output.add(")")
      }
    }
  }

  output.add(@words[@arguments.size])
}
