// Translates a whole lesson.
import ./blocks { Unreadable, Unwritable }
import ./glossary { Glossary, Wording }
import ./messages
import ./outline { Line, Placed }
import ./problems { Problem, Refusal }

// Fails with a Refusal that lists each line that can't be translated.
pub fn translate(glossary: Glossary, from: Wording, to: Wording, lesson: Str) -> Text {
  var translated = List<Line>(), problems = List<Problem>()
  for at, line in outline.parse(lesson) {
    translated.push(translate_line(glossary, from, to, line)) catch e {
      message = match e {
        Unreadable(reason) => messages.unreadable(glossary, from, reason)
        Unwritable(reason) => messages.unwritable(glossary, to, reason)
      }

      problems.push(Problem { line: at + 1, message })
    }
  }

  if not problems.is_empty() { fail Refusal { problems } }

  // `phrases.parse` should have refused any phrase that could make these differ.
  text = outline.print(translated)
  reread = outline.parse(text) catch _ { panic("the translation can't be read back") }
  if reread != translated { panic("the translation reads back differently") }
  text
}

fn translate_line(glossary: Glossary, from: Wording, to: Wording, line: Line) -> Line {
  placed = line.block else return line
  form = blocks.write(glossary, to, blocks.read(glossary, from, placed.form))
  Line { ..line, block: Placed { depth: placed.depth, form } }
}
