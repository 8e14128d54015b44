// A bilingual handout: a translation with each original block below it, in a comment.
import ./blanks
import ./columns { Column, Wording }
import ./glossary { Glossary }
import ./outline { Line }
import ./syntax { Form }
import ./translation

// Fails with a Refusal that lists each line that can't be translated.
pub fn translate(glossary: Glossary, from: Wording, to: Column, lesson: Str) -> Text {
  source = outline.parse(lesson)
  target = translation.translate_lines(glossary, from, to, source)
  outline.print(add_originals(source, target))
}

fn add_originals(source: [Line], take target: List<Line>) -> List<Line> {
  require source.size == target.size

  var lines = List<Line>()
  for at, line in take target {
    original = source[at]
    if original.block is some(block) {
      lines.push(Line { ..line, after: line.after + missing_break(source, at) })
      lines.push(as_comment(original, block.form))
    } else {
      lines.push(line)
    }
  }

  lines
}

// What a line needs before another can follow it. Only the last can lack an ending.
fn missing_break(source: [Line], at: Size) -> Str {
  if not source[at].ending().is_empty() { return "" }
  if at == 0 { "\n" } else { source[at - 1].ending() }
}

fn as_comment(original: Line, form: Form) -> Line {
  var after = "{syntax.comment_mark} "
  form.print(edit after)
  after.add(original.ending())
  Line { before: blanks.without_invisible(original.before), block: none, after }
}
