// What's wrong with a glossary or a lesson, in words for the person who has to mend it.

// `line` is counted from 1. In a glossary it's the spreadsheet's row, except for text that isn't
// valid CSV, which is mended in a text editor.
pub data Problem { line: Int, message: Text }

// The failure for a file that can't be used. It has the problems of all its lines, in order.
pub data Refusal { problems: List<Problem> }

pub fn Refusal.at(line: Int, message: Str) -> Refusal {
  Refusal { problems: [Problem { line, message }] }
}
