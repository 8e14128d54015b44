// Lemmas about `means`. The private ones serve `there_and_back` and the public ones, which are for
// the proofs about whole lessons and handouts.
part of blocks

spec fn slots_of(glossary: Glossary, wording: Wording, form: Form, block: Block) -> [Text] {
  spelling = matching_spelling(glossary, wording, form, block.entry) else return []
  spelling.phrase.slots
}

// A form never means two different blocks.
proof fn has_one_meaning(glossary: Glossary, wording: Wording, form: Form, a: Block, b: Block) {
  require means(glossary, wording, form, a), means(glossary, wording, form, b)
  claim a == b and b == a

  slots = slots_of(glossary, wording, form, a)
  prove every at in 0..slots.size {
    a.arguments[slots[at]] == b.arguments[slots[at]]
      and b.arguments[slots[at]] == a.arguments[slots[at]]
  } by {
    if form.arguments[at] is :nested(inner)
        and a.arguments[slots[at]] is :nested(x)
        and b.arguments[slots[at]] is :nested(y) {
      has_one_meaning(glossary, wording, inner, x, y)
    }
  }
}

// Equal blocks may hold their arguments in different orders, which `means` doesn't notice.
proof fn means_equal_block(glossary: Glossary, wording: Wording, form: Form, a: Block, b: Block) {
  require means(glossary, wording, form, a), a == b
  claim means(glossary, wording, form, b)

  slots = slots_of(glossary, wording, form, a)
  prove every at in 0..slots.size {
    if form.arguments[at] is :nested(inner) {
      b.arguments.get(slots[at]) is some(:nested(y)) and means(glossary, wording, inner, y)
    }
  } by {
    if form.arguments[at] is :nested(inner)
        and a.arguments[slots[at]] is :nested(x)
        and b.arguments[slots[at]] is :nested(y) {
      means_equal_block(glossary, wording, inner, x, y)
    }
  }
}

// A form means only one block, so another form that shares one meaning with it shares them all.
pub proof fn shares_meaning(
  glossary: Glossary,
  from: Wording,
  to: Wording,
  source: Form,
  target: Form,
  block: Block,
) {
  require means(glossary, from, source, block)
  claim every shared: Block {
    if means(glossary, from, source, shared) and means(glossary, to, target, shared) {
      means(glossary, to, target, block)
    }
  } by {
    has_one_meaning(glossary, from, source, shared, block)
    means_equal_block(glossary, to, target, shared, block)
  }
}

// Once a column is asked for, there's only one way to write a block.
pub proof fn has_one_spelling(glossary: Glossary, to: Column, a: Form, b: Form, block: Block) {
  require means(glossary, to.wording, a, block), is_teachers_wording(glossary, to, a)
  require means(glossary, to.wording, b, block), is_teachers_wording(glossary, to, b)
  claim a == b

  slots = slots_of(glossary, to.wording, a, block)
  prove every at in 0..slots.size { a.arguments[at] == b.arguments[at] } by {
    if a.arguments[at] is :nested(x)
        and b.arguments[at] is :nested(y)
        and block.arguments[slots[at]] is :nested(inner) {
      has_one_spelling(glossary, to, x, y, inner)
    }
  }
}
