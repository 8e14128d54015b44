// The lemmas behind `only_adds_originals`.
part of handout

proof fn leaves_translation(source: [Line], target: [Line], lines: [Line], count: Int) {
  require 0 <= count <= source.size, source.size == target.size, is_handout(source, target, lines)
  require every at in 0..source.size { source[at].after == target[at].after }
  require every line in source { outline.has_unbroken_block(line) }
  claim without_added(source, lines, count) == outline.text_of(target[..count])

  if count > 0 {
    leaves_translation(source, target, lines, count - 1)
    prove shows_line(source, target, lines, count - 1)
  }
}
