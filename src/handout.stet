// A bilingual handout: a translation with each original block below it, in a comment.
part proofs/handout

import ./blanks
import ./blocks
import ./columns { Column, Wording }
import ./glossary { Glossary }
import ./outline { Line }
import ./problems { Problem, Refusal }
import ./syntax
import ./translation

// Where the lesson's line `at` is in a handout. Each block above it has added a line.
spec fn place(source: [Line], at: Int) -> Int {
  claim result >= 0

  if not (0 < at <= source.size) { return 0 }
  place(source, at - 1) + if source[at - 1].block is none { 1 } else { 2 }
}

// Whether `lines` has the translation of the lesson's line `at`, and any block as typed below it.
spec fn shows_line(source: [Line], target: [Line], lines: [Line], at: Int) -> Bool {
  here = place(source, at)
  if not (0 <= at < min(source.size, target.size) and here < lines.size) { return false }
  if source[at].block is none { return lines[here] == target[at] }

  lines[here].before == target[at].before
    and lines[here].block == target[at].block
    and lines[here].after.bytes == target[at].after.bytes + added_break(source, at)
    and here + 1 < lines.size
    and shows_original(lines[here + 1], source[at])
}

spec fn added_break(source: [Line], at: Int) -> [u8] {
  if not (0 <= at < source.size and outline.ending_of(source[at]).is_empty()) { return [] }
  if at == 0 { "\n".bytes } else { outline.ending_of(source[at - 1]) }
}

// Whether `added` is only a comment, with the original's indentation, block and ending.
spec fn shows_original(added: Line, original: Line) -> Bool {
  original.block is some(block)
    and added.before == blanks.without_invisible(original.before)
    and added.block is none
    and added.after.bytes == "// ".bytes + syntax.text_of(block.form) + outline.ending_of(original)
}

spec fn is_handout(source: [Line], target: [Line], lines: [Line]) -> Bool {
  lines.size == place(source, source.size)
    and every at in 0..source.size { shows_line(source, target, lines, at) }
}

// The block goes into a comment, where even a break that was in a name or a string would be stray.
spec fn can_be_shown(line: Line) -> Bool {
  if line.block is some(block) { not blanks.has_soft_break(syntax.text_of(block.form)) }
}

// Fails with a Refusal that lists each line that can't be translated, or else each that can't be
// shown.
pub fn translate(glossary: Glossary, from: Wording, to: Column, lesson: Str) -> Text {
  claim if succeeds {
    outline.parse(lesson) returns _ and outline.parse(result) returns _
  }

  claim if outline.parse(lesson) returns lines {
    succeeds == every line in lines {
      translation.has_translation(glossary, from, to, line) and can_be_shown(line)
    }
  }

  source = outline.parse(lesson)
  target = translation.translate_lines(glossary, from, to, source)
  translation.print_checked(add_originals(source, target))
}

fn add_originals(source: [Line], take target: List<Line>) -> List<Line> {
  require source.size == target.size
  claim if succeeds { is_handout(source, old target, result) }
  claim succeeds == every line in source { can_be_shown(line) }

  var lines = List<Line>(), problems = List<Problem>()
  for at, line in take target {
    invariant lines.size == place(source, at)
    invariant every done in 0..at { shows_line(source, old target, lines, done) }
    invariant problems.is_empty() == every done in 0..at { can_be_shown(source[done]) }

    original = source[at]
    if original.block is some(block) {
      var typed = ""
      block.form.print(edit typed)
      if blanks.first_soft_break(typed) is some(character) {
        problems.push(Problem { line: at + 1, message: cannot_show(character) })
      }

      lines.push(Line { ..line, after: line.after + missing_break(source, at) })
      lines.push(as_comment(original, typed))
    } else {
      lines.push(line)
    }
  }

  if not problems.is_empty() { fail Refusal { problems } }
  lines
}

fn cannot_show(soft_break: Char) -> Text {
  "this line has a soft line break ({blanks.code_of(soft_break)}) in a name or a string,"
    + " which can't go in a comment. Remove it, or leave out --show-original."
}

// What a line needs before another can follow it. Only the last can lack an ending.
fn missing_break(source: [Line], at: Size) -> Str {
  if not source[at].ending().is_empty() { return "" }
  if at == 0 { "\n" } else { source[at - 1].ending() }
}

fn as_comment(original: Line, typed: Str) -> Line {
  after = "{syntax.comment_mark} {typed}{original.ending()}"
  Line { before: blanks.without_invisible(original.before), block: none, after }
}

// A handout's text for the lesson's first `count` lines, once each added line is taken out with the
// break before it. That leaves the added line's ending.
spec fn without_added(source: [Line], lines: [Line], count: Int) -> [u8] {
  if not (0 < count <= source.size and place(source, count) <= lines.size) { return [] }
  here = place(source, count - 1)
  without_added(source, lines, count - 1)
    + if source[count - 1].block is none {
      outline.line_text(lines[here])
    } else {
      outline.without_ending(lines[here]) + outline.ending_of(lines[here + 1])
    }
}

// A lesson that has a handout has a plain translation too. The handout shows each block as it was
// typed, and taking out those lines gives exactly that translation.
pub proof fn only_adds_originals(glossary: Glossary, from: Wording, to: Column, lesson: Str) {
  claim if translate(glossary, from, to, lesson) returns shown
      and translation.translate_or_none(glossary, from, to, lesson) returns outcome {
    outcome is some(plain)
      and outline.parse(lesson) returns source
      and outline.parse(plain) returns target
      and outline.parse(shown) returns lines
      and is_handout(source, target, lines)
      and without_added(source, lines, source.size) == plain.bytes
  }

  if translate(glossary, from, to, lesson) returns shown
      and translation.translate(glossary, from, to, lesson) returns plain
      and outline.parse(lesson) returns source
      and outline.parse(plain) returns target
      and outline.parse(shown) returns lines {
    leaves_translation(source, target, lines, source.size)
  }
}

// A handout is never refused on the way back, and then has each of the lesson's blocks in its
// place.
pub proof fn there_and_back(glossary: Glossary, from: Column, to: Column, lesson: Str) {
  claim if translate(glossary, from.wording, to, lesson) returns there
      and translation.translate_or_none(glossary, to.wording, from, there) returns outcome {
    outcome is some(back)
      and outline.parse(lesson) returns first
      and outline.parse(back) returns last
      and last.size == place(first, first.size)
      and every at in 0..first.size { has_come_back(glossary, from, first, last, at) }
  }

  if translate(glossary, from.wording, to, lesson) returns there
      and outline.parse(lesson) returns first
      and translation.translate_lines(glossary, from.wording, to, first) returns target
      and outline.parse(there) returns middle {
    can_go_back(glossary, from, to, first, target, middle, first.size)
    if translation.translate(glossary, to.wording, from, there) returns back
        and outline.parse(back) returns last {
      prove every at in 0..first.size { has_come_back(glossary, from, first, last, at) } by {
        comes_back(glossary, from, to, first, target, middle, last, at)
      }
    }
  }
}

// Whether `last` has the lesson's line `at`: the same block at the same depth, with its original
// still below it, or else the very same line.
spec fn has_come_back(
  glossary: Glossary,
  from: Column,
  first: [Line],
  last: [Line],
  at: Int,
) -> Bool {
  here = place(first, at)
  if not (0 <= at < first.size and here < last.size) { return false }
  a = first[at].block else return last[here] == first[at]

  last[here].block is some(b)
    and a.depth == b.depth
    and here + 1 < last.size
    and shows_original(last[here + 1], first[at])
    and any block: blocks.Block {
      blocks.means(glossary, from.wording, a.form, block)
        and blocks.means(glossary, from.wording, b.form, block)
    }
}
