// The lemmas behind `translate_line` and `there_and_back`.
part of translation

// If a line has a translation, then the block that it was read as has a form in the other wording.
proof fn can_be_written(glossary: Glossary, from: Wording, to: Wording, line: Line, block: Block) {
  require line.block is some(placed) and blocks.means(glossary, from, placed.form, block)
  claim if has_translation(glossary, from, to, line) {
    any form: Form { blocks.means(glossary, to, form, block) }
  }

  if line.block is some(placed) {
    prove every form: Form {
      every shared: Block {
        if blocks.means(glossary, from, placed.form, shared)
            and blocks.means(glossary, to, form, shared) {
          blocks.means(glossary, to, form, block)
        }
      }
    } by {
      blocks.shares_meaning(glossary, from, to, placed.form, form, block)
    }
  }
}

proof fn lines_come_back(
  glossary: Glossary,
  from: Wording,
  to: Wording,
  first: [Line],
  middle: [Line],
  last: [Line],
) {
  require are_translations(glossary, from, to, first, middle)
  require are_translations(glossary, to, from, middle, last)
  claim are_translations(glossary, from, from, first, last)
  claim if every line in first { is_spelled_as_taught(glossary, from, line) } { first == last }

  prove every at in 0..first.size { is_translation(glossary, from, from, first[at], last[at]) } by {
    comes_back(glossary, from, to, first[at], middle[at], last[at])
  }

  prove every at in 0..first.size {
    if is_spelled_as_taught(glossary, from, first[at]) { first[at] == last[at] }
  } by {
    keeps_spelling(glossary, from, first[at], last[at])
  }
}

proof fn comes_back(
  glossary: Glossary,
  from: Wording,
  to: Wording,
  first: Line,
  middle: Line,
  last: Line,
) {
  require is_translation(glossary, from, to, first, middle)
  require is_translation(glossary, to, from, middle, last)
  claim is_translation(glossary, from, from, first, last)

  if middle.block is some(b) and last.block is some(c) {
    prove every block: Block {
      if blocks.means(glossary, to, b.form, block) { blocks.means(glossary, from, c.form, block) }
    } by {
      blocks.shares_meaning(glossary, to, from, b.form, c.form, block)
    }
  }
}

proof fn keeps_spelling(glossary: Glossary, wording: Wording, first: Line, last: Line) {
  require is_translation(glossary, wording, wording, first, last)
  require is_spelled_as_taught(glossary, wording, first)
  claim first == last

  if first.block is some(a) and last.block is some(b) {
    prove every block: Block {
      if blocks.means(glossary, wording, a.form, block)
          and blocks.means(glossary, wording, b.form, block) {
        a.form == b.form
      }
    } by {
      blocks.has_one_spelling(glossary, wording, a.form, b.form, block)
    }
  }
}
