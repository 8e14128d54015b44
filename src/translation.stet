// Translates a whole lesson.
import ./blocks { Block, Unreadable, Unwritable }
import ./glossary { Glossary, Wording }
import ./hints { Hints }
import ./messages
import ./outline { Line, Placed }
import ./problems { Problem, Refusal }

// Whether `target` has the same layout and comment as `source`, and the same block at the same
// depth in the teachers' words.
pub spec fn is_translation(
  glossary: Glossary,
  from: Wording,
  to: Wording,
  source: Line,
  target: Line,
) -> Bool {
  source.before == target.before
    and source.after == target.after
    and match (source.block, target.block) {
      (none, none) => true
      (some(a), some(b)) => a.depth == b.depth
        and blocks.is_teachers_wording(glossary, to, b.form)
        and any block: Block {
          blocks.means(glossary, from, a.form, block) and blocks.means(glossary, to, b.form, block)
        }
      else => false
    }
}

// Fails with a Refusal that lists each line that can't be translated.
pub fn translate(glossary: Glossary, from: Wording, to: Wording, lesson: Str) -> Text {
  claim if succeeds {
    outline.parse(lesson) returns source
      and outline.parse(result) returns target
      and outline.text_of(source) == lesson.bytes
      and outline.text_of(target) == result.bytes
      and source.size == target.size
      and every at in 0..source.size { is_translation(glossary, from, to, source[at], target[at]) }
  }

  var translated = List<Line>(), problems = List<Problem>()
  lines = outline.parse(lesson)
  hints = Hints.new(glossary)
  for at, line in lines {
    invariant if problems.is_empty() {
      translated.size == at and every done in 0..at {
        is_translation(glossary, from, to, lines[done], translated[done])
      }
    }

    translated.push(translate_line(glossary, from, to, line)) catch e {
      message = match e {
        Unreadable(reason) => messages.unreadable(glossary, hints, from, reason)
        Unwritable(reason) => messages.unwritable(glossary, to, reason)
      }

      problems.push(Problem { line: at + 1, message })
    }
  }

  if not problems.is_empty() { fail Refusal { problems } }

  // `phrases.parse` should have refused any phrase that could make these differ.
  text = outline.print(translated)
  reread = outline.parse(text) catch _ { panic("the translation can't be read back") }
  if reread != translated { panic("the translation reads back differently") }
  text
}

fn translate_line(glossary: Glossary, from: Wording, to: Wording, line: Line) -> Line {
  claim if succeeds { is_translation(glossary, from, to, line, result) }

  placed = line.block else return line
  form = blocks.write(glossary, to, blocks.read(glossary, from, placed.form))
  Line { ..line, block: Placed { depth: placed.depth, form } }
}
