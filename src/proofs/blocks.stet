// The lemmas behind `there_and_back`.
part of blocks

// A form never means two different blocks.
proof fn has_one_meaning(glossary: Glossary, wording: Wording, form: Form, a: Block, b: Block) {
  require means(glossary, wording, form, a), means(glossary, wording, form, b)
  claim a == b and b == a

  slots = glossary.entries[a.entry].phrases[wording].slots
  prove every at in 0..slots.size {
    a.arguments[slots[at]] == b.arguments[slots[at]]
      and b.arguments[slots[at]] == a.arguments[slots[at]]
  } by {
    if form.arguments[at] is :nested(inner)
        and a.arguments[slots[at]] is :nested(x)
        and b.arguments[slots[at]] is :nested(y) {
      has_one_meaning(glossary, wording, inner, x, y)
    }
  }
}

// Equal blocks may hold their arguments in different orders, which `means` doesn't notice.
proof fn means_equal_block(glossary: Glossary, wording: Wording, form: Form, a: Block, b: Block) {
  require means(glossary, wording, form, a), a == b
  claim means(glossary, wording, form, b)

  slots = glossary.entries[a.entry].phrases[wording].slots
  prove every at in 0..slots.size {
    if form.arguments[at] is :nested(inner) {
      b.arguments.get(slots[at]) is some(:nested(y)) and means(glossary, wording, inner, y)
    }
  } by {
    if form.arguments[at] is :nested(inner)
        and a.arguments[slots[at]] is :nested(x)
        and b.arguments[slots[at]] is :nested(y) {
      means_equal_block(glossary, wording, inner, x, y)
    }
  }
}
