// Translates a whole lesson.
part proofs/translation

import ./blocks { Block, Unreadable, Unwritable }
import ./columns { Column, Wording }
import ./glossary { Glossary }
import ./hints { Hints }
import ./messages
import ./outline { Line, Placed }
import ./problems { Problem, Refusal }
import ./syntax { Form }

// Whether `target` has the same layout and comment as `source`, and the same block at the same
// depth, in the teachers' spellings that `to` asks for.
pub spec fn is_translation(
  glossary: Glossary,
  from: Wording,
  to: Column,
  source: Line,
  target: Line,
) -> Bool {
  source.before == target.before
    and source.after == target.after
    and match (source.block, target.block) {
      (none, none) => true
      (some(a), some(b)) => a.depth == b.depth
        and blocks.is_teachers_wording(glossary, to, b.form)
        and any block: Block {
          blocks.means(glossary, from, a.form, block)
            and blocks.means(glossary, to.wording, b.form, block)
        }
      else => false
    }
}

pub spec fn are_translations(
  glossary: Glossary,
  from: Wording,
  to: Column,
  source: [Line],
  target: [Line],
) -> Bool {
  source.size == target.size
    and every at in 0..source.size { is_translation(glossary, from, to, source[at], target[at]) }
}

pub spec fn is_spelled_as_taught(glossary: Glossary, to: Column, line: Line) -> Bool {
  if line.block is some(placed) { blocks.is_teachers_wording(glossary, to, placed.form) }
}

// Whether the line has just one meaning, and the other wording can say that and nothing else.
pub spec fn has_translation(glossary: Glossary, from: Wording, to: Column, source: Line) -> Bool {
  placed = source.block else return true
  any block: Block {
    blocks.means(glossary, from, placed.form, block)
      and any form: Form { blocks.means(glossary, to.wording, form, block) }
  }
}

// Whether there's one problem for each line that has no translation, in order, and no other.
spec fn names_stopped_lines(
  glossary: Glossary,
  from: Wording,
  to: Column,
  lines: [Line],
  problems: [Problem],
) -> Bool {
  stopped =
    range_list(0, lines.size).filter(at => not has_translation(glossary, from, to, lines[at]))
  problems.map(problem => problem.line - 1) == stopped
}

// Fails with a Refusal that lists each line that can't be translated.
pub fn translate(glossary: Glossary, from: Wording, to: Column, lesson: Str) -> Text {
  claim if succeeds {
    outline.parse(lesson) returns source
      and outline.parse(result) returns target
      and outline.text_of(source) == lesson.bytes
      and outline.text_of(target) == result.bytes
      and are_translations(glossary, from, to, source, target)
  }

  // A lesson that parses is only refused for lines that have no translation, and names just those.
  claim if outline.parse(lesson) returns source {
    succeeds == every line in source { has_translation(glossary, from, to, line) }
  }

  claim if fails Refusal(refusal) and outline.parse(lesson) returns source {
    names_stopped_lines(glossary, from, to, source, refusal.problems)
  }

  print_checked(translate_lines(glossary, from, to, outline.parse(lesson)))
}

pub fn translate_lines(glossary: Glossary, from: Wording, to: Column, lines: [Line]) -> List<Line> {
  claim if succeeds { are_translations(glossary, from, to, lines, result) }
  claim succeeds == every line in lines { has_translation(glossary, from, to, line) }
  claim if fails Refusal(refusal) {
    names_stopped_lines(glossary, from, to, lines, refusal.problems)
  }

  var translated = List<Line>(), problems = List<Problem>()
  hints = Hints.new(glossary)
  for at, line in lines {
    invariant if problems.is_empty() {
      translated.size == at and every done in 0..at {
        is_translation(glossary, from, to, lines[done], translated[done])
      }
    }

    translated.push(translate_line(glossary, from, to, line)) catch e {
      message = match e {
        Unreadable(reason) => messages.unreadable(glossary, hints, from, reason)
        Unwritable(reason) => messages.unwritable(glossary, to.wording, reason)
      }

      problems.push(Problem { line: at + 1, message })
    }
  }

  if not problems.is_empty() { fail Refusal { problems } }
  translated
}

// Crashes unless the text parses as these very lines. Any phrase or added comment that could make
// them differ should have been refused.
pub fn print_checked(translated: [Line]) -> Text {
  text = outline.print(translated)
  reread = outline.parse(text) catch _ { panic("the translation can't be read back") }
  if reread != translated { panic("the translation reads back differently") }
  text
}

fn translate_line(glossary: Glossary, from: Wording, to: Column, line: Line) -> Line {
  claim if succeeds { is_translation(glossary, from, to, line, result) }
  claim succeeds == has_translation(glossary, from, to, line)

  placed = line.block else return line
  block = blocks.read(glossary, from, placed.form)
  proof can_be_written(glossary, from, to, line, block)
  Line { ..line, block: Placed { depth: placed.depth, form: blocks.write(glossary, to, block) } }
}

// A lesson that was translated is never refused on the way back, whatever label `from` has, and
// then has the same lines, with the same layout, comments and blocks. If it had the spellings that
// `from` asks for, it's the same text.
pub proof fn there_and_back(glossary: Glossary, from: Column, to: Column, lesson: Str) {
  claim if translate(glossary, from.wording, to, lesson) returns there
      and translate_or_none(glossary, to.wording, from, there) returns outcome {
    outcome is some(back)
      and outline.parse(lesson) returns first
      and outline.parse(back) returns last
      and are_translations(glossary, from.wording, from, first, last)
      and if every line in first { is_spelled_as_taught(glossary, from, line) } { back == lesson }
  }

  if translate(glossary, from.wording, to, lesson) returns there
      and translate(glossary, to.wording, from, there) returns back
      and outline.parse(lesson) returns first
      and outline.parse(there) returns middle
      and outline.parse(back) returns last {
    lines_come_back(glossary, from, to, first, middle, last)
  }
}

// Whether the lines have the same layout, comment and block, however each spells it.
pub spec fn is_respelling(glossary: Glossary, wording: Wording, a: Line, b: Line) -> Bool {
  a.before == b.before and a.after == b.after and match (a.block, b.block) {
    (none, none) => true
    (some(x), some(y)) => x.depth == y.depth and any block: Block {
      blocks.means(glossary, wording, x.form, block)
        and blocks.means(glossary, wording, y.form, block)
    }
    else => false
  }
}

pub spec fn are_respellings(glossary: Glossary, wording: Wording, a: [Line], b: [Line]) -> Bool {
  a.size == b.size and every at in 0..a.size { is_respelling(glossary, wording, a[at], b[at]) }
}

// If a lesson is translated, so is any other spelling of it, and to the very same text.
pub proof fn spelling_is_ignored(
  glossary: Glossary,
  from: Wording,
  to: Column,
  lesson: Str,
  respelled: Str,
) {
  claim if outline.parse(lesson) returns a
      and outline.parse(respelled) returns b
      and are_respellings(glossary, from, a, b)
      and translate(glossary, from, to, lesson) returns there
      and translate_or_none(glossary, from, to, respelled) returns outcome {
    outcome == there
  }

  if outline.parse(lesson) returns a
      and outline.parse(respelled) returns b
      and are_respellings(glossary, from, a, b)
      and translate(glossary, from, to, lesson) returns there
      and outline.parse(there) returns target {
    prove every at in 0..b.size {
      is_translation(glossary, from, to, b[at], target[at])
        and has_translation(glossary, from, to, b[at])
    } by {
      shares_translation(glossary, from, to, a[at], b[at], target[at])
    }

    if translate(glossary, from, to, respelled) returns again
        and outline.parse(again) returns other {
      prove every at in 0..b.size { target[at] == other[at] } by {
        has_one_translation(glossary, from, to, b[at], target[at], other[at])
      }
    }
  }
}

// `translate`, for a claim that has to tell a refusal, which is none, from a crash.
pub fn translate_or_none(glossary: Glossary, from: Wording, to: Column, lesson: Str) -> Text? {
  translate(glossary, from, to, lesson) catch _ { none }
}
