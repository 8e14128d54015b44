// The lemmas behind `translate_line`, `there_and_back` and `spelling_is_ignored`.
part of translation

// If a line has a translation, then the block that it was read as has a form in the other wording.
proof fn can_be_written(glossary: Glossary, from: Wording, to: Column, line: Line, block: Block) {
  require line.block is some(placed) and blocks.means(glossary, from, placed.form, block)
  claim if has_translation(glossary, from, to, line) {
    any form: Form { blocks.means(glossary, to.wording, form, block) }
  }

  if line.block is some(placed) {
    prove every form: Form {
      every shared: Block {
        if blocks.means(glossary, from, placed.form, shared)
            and blocks.means(glossary, to.wording, form, shared) {
          blocks.means(glossary, to.wording, form, block)
        }
      }
    } by {
      blocks.shares_meaning(glossary, from, to.wording, placed.form, form, block)
    }
  }
}

proof fn lines_come_back(
  glossary: Glossary,
  from: Column,
  to: Column,
  first: [Line],
  middle: [Line],
  last: [Line],
) {
  require are_translations(glossary, from.wording, to, first, middle)
  require are_translations(glossary, to.wording, from, middle, last)
  claim are_translations(glossary, from.wording, from, first, last)
  claim if every line in first { is_spelled_as_taught(glossary, from, line) } { first == last }

  prove every at in 0..first.size {
    is_translation(glossary, from.wording, from, first[at], last[at])
  } by {
    comes_back(glossary, from, to, first[at], middle[at], last[at])
  }

  prove every at in 0..first.size {
    if is_spelled_as_taught(glossary, from, first[at]) { first[at] == last[at] }
  } by {
    keeps_spelling(glossary, from, first[at], last[at])
  }
}

proof fn comes_back(
  glossary: Glossary,
  from: Column,
  to: Column,
  first: Line,
  middle: Line,
  last: Line,
) {
  require is_translation(glossary, from.wording, to, first, middle)
  require is_translation(glossary, to.wording, from, middle, last)
  claim is_translation(glossary, from.wording, from, first, last)

  if middle.block is some(b) and last.block is some(c) {
    prove every block: Block {
      if blocks.means(glossary, to.wording, b.form, block) {
        blocks.means(glossary, from.wording, c.form, block)
      }
    } by {
      blocks.shares_meaning(glossary, to.wording, from.wording, b.form, c.form, block)
    }
  }
}

proof fn keeps_spelling(glossary: Glossary, to: Column, first: Line, last: Line) {
  require is_translation(glossary, to.wording, to, first, last)
  require is_spelled_as_taught(glossary, to, first)
  claim first == last

  if first.block is some(a) and last.block is some(b) {
    prove every block: Block {
      if blocks.means(glossary, to.wording, a.form, block)
          and blocks.means(glossary, to.wording, b.form, block) {
        a.form == b.form
      }
    } by {
      blocks.has_one_spelling(glossary, to, a.form, b.form, block)
    }
  }
}

proof fn shares_translation(
  glossary: Glossary,
  from: Wording,
  to: Column,
  a: Line,
  b: Line,
  target: Line,
) {
  require is_respelling(glossary, from, a, b), is_translation(glossary, from, to, a, target)
  claim is_translation(glossary, from, to, b, target)

  if a.block is some(x) and target.block is some(t) {
    prove every block: Block {
      if blocks.means(glossary, from, x.form, block) {
        blocks.means(glossary, to.wording, t.form, block)
      }
    } by {
      blocks.shares_meaning(glossary, from, to.wording, x.form, t.form, block)
    }
  }
}

proof fn has_one_translation(
  glossary: Glossary,
  from: Wording,
  to: Column,
  source: Line,
  a: Line,
  b: Line,
) {
  require is_translation(glossary, from, to, source, a)
  require is_translation(glossary, from, to, source, b)
  claim a == b

  if source.block is some(s) and b.block is some(y) {
    prove every block: Block {
      if blocks.means(glossary, from, s.form, block) {
        blocks.means(glossary, to.wording, y.form, block)
      }
    } by {
      blocks.shares_meaning(glossary, from, to.wording, s.form, y.form, block)
    }
  }

  keeps_spelling(glossary, to, a, b)
}
