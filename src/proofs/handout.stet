// The lemmas behind `only_adds_originals` and `there_and_back`.
part of handout

proof fn leaves_translation(source: [Line], target: [Line], lines: [Line], count: Int) {
  require 0 <= count <= source.size, source.size == target.size, is_handout(source, target, lines)
  require every at in 0..source.size { source[at].after == target[at].after }
  require every line in source { outline.has_unbroken_block(line) }
  claim without_added(source, lines, count) == outline.text_of(target[..count])

  if count > 0 {
    leaves_translation(source, target, lines, count - 1)
    prove shows_line(source, target, lines, count - 1)
  }
}

proof fn can_go_back(
  glossary: Glossary,
  from: Column,
  to: Column,
  first: [Line],
  target: [Line],
  middle: [Line],
  count: Int,
) {
  require 0 <= count <= first.size, is_handout(first, target, middle)
  require translation.are_translations(glossary, from.wording, to, first, target)
  claim every at in 0..min(place(first, count), middle.size) {
    translation.has_translation(glossary, to.wording, from, middle[at])
  }

  if count > 0 {
    can_go_back(glossary, from, to, first, target, middle, count - 1)
  }
}

proof fn comes_back(
  glossary: Glossary,
  from: Column,
  to: Column,
  first: [Line],
  target: [Line],
  middle: [Line],
  last: [Line],
  at: Int,
) {
  require shows_line(first, target, middle, at)
  require translation.are_translations(glossary, from.wording, to, first, target)
  require translation.are_translations(glossary, to.wording, from, middle, last)
  claim has_come_back(glossary, from, first, last, at)

  here = place(first, at)
  if middle[here].block is some(b) and last[here].block is some(c) {
    prove every block: blocks.Block {
      if blocks.means(glossary, to.wording, b.form, block) {
        blocks.means(glossary, from.wording, c.form, block)
      }
    } by {
      blocks.shares_meaning(glossary, to.wording, from.wording, b.form, c.form, block)
    }
  }
}
