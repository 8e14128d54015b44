// A lesson's layout: its lines, their comments, and how indentation nests their blocks.
import unicode
import ./blanks
import ./problems { Problem, Refusal }
import ./syntax { Form }

// A line's text is `before`, its block if it has one, and then `after`.
pub data Line {
  before: Text,  // The indentation, with any invisible characters, such as a byte-order mark.
  block: Placed?,
  after: Text,  // Trailing spaces, the comment and the line ending.
}

// A block belongs to the nearest one above it that has a smaller depth.
pub data Placed { depth: Size, form: Form }

const line_ends = ascii_set("\r\n")

type BadIndent {}
type StrayBreak { character: Char }

// A lesson's characters, in the order that they're written.
pub spec fn text_of(lines: [Line]) -> [u8] { lines.flat_map(line => line_text(line)) }

pub spec fn line_text(line: Line) -> [u8] {
  block = line.block else return line.before.bytes + line.after.bytes
  line.before.bytes + syntax.text_of(block.form) + line.after.bytes
}

// How many of the text's last bytes are a line ending.
spec fn ending_size(text: [u8]) -> Int {
  if text.ends_with("\r\n") { 2 } else if text.last() is some('\r' | '\n') { 1 } else { 0 }
}

pub spec fn ending_of(line: Line) -> [u8] {
  line.after.bytes[line.after.size - ending_size(line.after)..]
}

pub spec fn without_ending(line: Line) -> [u8] {
  line_text(line)[..line_text(line).size - ending_size(line.after)]
}

// Whether the line's names, strings and comment are all kept apart from its block's words. None of
// them starts in `before`, and a comment's two slashes aren't split between the block and `after`.
pub spec fn is_well_split(line: Line) -> Bool {
  (every byte in line.before.bytes { byte is not '!'..='~' })
    and if line.block is some(block) {
      syntax.is_well_split(block.form) and not syntax.splits_comment(block.form.words, line.after)
    }
}

// Whether all that can be read outside the line's block, which is left untranslated, is a comment.
spec fn hides_no_words(line: Line) -> Bool {
  blanks.is_blank(line.before) and is_blank_until_comment(line.after)
}

spec fn is_blank_until_comment(text: [u8]) -> Bool {
  end = text.find_or_end('/')
  blanks.is_blank(text[..end]) and (end == text.size or text[end..].starts_with("//"))
}

spec fn ends_with_break(line: Line) -> Bool { line.after.bytes.last() is some('\r' | '\n') }

// Whether the only line break, if there is one, is at the end.
spec fn is_one_line(text: [u8]) -> Bool {
  every at in 0..text.size - 1 { text[at] is not '\r' | '\n' or text[at..] == "\r\n".bytes }
}

// Whether no part of the line's ending is in its block.
pub spec fn has_unbroken_block(line: Line) -> Bool {
  block = line.block else return true
  every byte in syntax.text_of(block.form) { byte is not '\r' | '\n' }
}

// Outside a block there are no names or strings, so every soft line break there is stray.
spec fn has_stray_break(line: Line) -> Bool {
  blanks.has_soft_break(line.before)
    or (line.block is some(block) and syntax.has_stray_break(block.form))
    or blanks.has_soft_break(line.after)
}

// Fails with a Refusal that lists each line whose brackets, indentation or breaks are wrong.
pub fn parse(text: Str) -> List<Line> {
  claim if succeeds { text_of(result) == text.bytes }
  claim if succeeds {
    every at, line in result {
      is_well_split(line)
        and hides_no_words(line)
        and is_one_line(line_text(line))
        and has_unbroken_block(line)
        and not has_stray_break(line)
        and (ends_with_break(line) or at == result.size - 1)
    }
  }

  var lines = List<Line>(), problems = List<Problem>(), open_indents = List<Text>()
  split = split_lines(text)
  for at, (content, ending) in split {
    invariant if problems.is_empty() { text_of(lines) == rejoined(split[..at]) }
    invariant every line in lines { is_well_split(line) }
    invariant every line in lines { hides_no_words(line) }
    invariant every line in lines { is_one_line(line_text(line)) }
    invariant every line in lines { has_unbroken_block(line) }
    invariant every line in lines { not has_stray_break(line) }
    invariant if problems.is_empty() {
      lines.size == at and every done in 0..min(at, split.size - 1) { ends_with_break(lines[done]) }
    }

    (before, rest) = blanks.split_start(content)
    prove is_one_line(content.bytes + ending.bytes)
    {
      line = if rest.is_empty() or rest.starts_with(syntax.comment_mark) {
        Line { before, block: none, after: rest + ending }
      } else {
        depth = nest(edit open_indents, indent_of(before))
        (form, after) = parse_block(rest)
        Line { before, block: Placed { depth, form }, after: after + ending }
      }

      if line.first_stray_break() is some(character) { fail StrayBreak { character } }
      lines.push(line)
    } catch e {
      message: Text = match e {
        BadIndent(_) => "the indentation doesn't line up with any block above"
        StrayBreak(found) => found.message()
        syntax.Mistake(mistake) => mistake.message
      }

      problems.push(Problem { line: at + 1, message })
    }
  }

  if not problems.is_empty() { fail Refusal { problems } }
  lines
}

spec fn rejoined(lines: [(Str, Str)]) -> [u8] {
  lines.flat_map(((content, ending)) => content.bytes + ending.bytes)
}

// Returns each line and its ending, which is LF, CR LF or CR. The last line has no ending.
fn split_lines(text: Str) -> List<(Str, Str)> {
  claim rejoined(result) == text.bytes
  claim every at, (content, ending) in result {
    (every byte in content.bytes { byte is not '\r' | '\n' })
      and if at == result.size - 1 { ending == "" } else { ending is "\n" | "\r\n" | "\r" }
  }

  var lines = List<(Str, Str)>(), rest = text
  while rest.find_in(line_ends) is some(end) {
    next = end + if rest[end..].starts_with("\r\n") { 2 } else { 1 }
    lines.push((rest[..end], rest[end..next]))
    rest = rest[next..]
  }

  lines.push((rest, ""))
  lines
}

// This is empty for a lesson's last line.
pub fn Line.ending(self) -> Str {
  claim result.bytes == ending_of(self)

  match @after.bytes {
    [.., '\r', '\n'] => "\r\n"
    [.., '\n'] => "\n"
    [.., '\r'] => "\r"
    else => ""
  }
}

fn Line.first_stray_break(self) -> Char? {
  claim (result is not none) == has_stray_break(self)

  blanks.first_soft_break(@before)
    else @block?.form.first_stray_break()
    else blanks.first_soft_break(@after)
}

fn StrayBreak.message(self) -> Text {
  "this line has a soft line break ({blanks.code_of(@character)}). Use an ordinary line break."
}

// A soft line break is left out too, so that the lines below aren't blamed for this one's mistake.
fn indent_of(before: Str) -> Text {
  unicode.split_where(blanks.without_invisible(before), blanks.is_soft_break).join("")
}

// Returns the depth of the next block. `open_indents` has the indentation of the last block and of
// those around it. They're compared as text, since a tab has no agreed width.
fn nest(edit open_indents: List<Text>, indent: Str) -> Size {
  if open_indents.find_last_where(open => open == indent) is some(depth) {
    open_indents.truncate(depth + 1)
    return depth
  }

  if open_indents.last() is some(last) and not indent.starts_with(last) { fail BadIndent {} }
  open_indents.push(indent)
  open_indents.size - 1
}

// The spaces before a comment belong to the learner's layout, and not to the block's words.
fn parse_block(text: Str) -> (Form, Text) {
  claim if succeeds { is_blank_until_comment(result.1) }
  claim if succeeds { syntax.text_of(result.0) + result.1.bytes == text.bytes }
  claim if succeeds {
    syntax.is_well_split(result.0) and not syntax.splits_comment(result.0.words, result.1)
  }

  (parsed, comment) = syntax.parse(text)
  last = parsed.arguments.size
  (words, spaces) = blanks.split_end(parsed.words[last])
  var form = parsed
  form.words[last] = words
  (form, spaces + comment)
}

pub fn print(lines: [Line]) -> Text {
  claim result.bytes == text_of(lines)

  var output = ""
  for line in lines {
    output.add(line.before)
    if line.block is some(block) { block.form.print(edit output) }
    output.add(line.after)
  }

  output
}
