// A bilingual handout: a translation with each original block below it, in a comment.
import ./blanks
import ./columns { Column, Wording }
import ./glossary { Glossary }
import ./outline { Line }
import ./problems { Problem, Refusal }
import ./syntax { Form }
import ./translation

// Fails with a Refusal that lists each line that can't be translated, or else each that can't be
// shown.
pub fn translate(glossary: Glossary, from: Wording, to: Column, lesson: Str) -> Text {
  source = outline.parse(lesson)
  target = translation.translate_lines(glossary, from, to, source)
  translation.print_checked(add_originals(source, target))
}

fn add_originals(source: [Line], take target: List<Line>) -> List<Line> {
  require source.size == target.size

  var lines = List<Line>(), problems = List<Problem>()
  for at, line in take target {
    original = source[at]
    if original.block is some(block) {
      added = as_comment(original, block.form)
      if blanks.first_soft_break(added.after) is some(character) {
        problems.push(Problem { line: at + 1, message: cannot_show(character) })
      }

      lines.push(Line { ..line, after: line.after + missing_break(source, at) })
      lines.push(added)
    } else {
      lines.push(line)
    }
  }

  if not problems.is_empty() { fail Refusal { problems } }
  lines
}

// A name or a string may have a soft line break, but a comment that has one can't be read back.
fn cannot_show(soft_break: Char) -> Text {
  "this line has a soft line break ({blanks.code_of(soft_break)}) in a name or a string,"
    + " which can't go in a comment. Remove it, or leave out --show-original."
}

// What a line needs before another can follow it. Only the last can lack an ending.
fn missing_break(source: [Line], at: Size) -> Str {
  if not source[at].ending().is_empty() { return "" }
  if at == 0 { "\n" } else { source[at - 1].ending() }
}

fn as_comment(original: Line, form: Form) -> Line {
  var after = "{syntax.comment_mark} "
  form.print(edit after)
  after.add(original.ending())
  Line { before: blanks.without_invisible(original.before), block: none, after }
}
