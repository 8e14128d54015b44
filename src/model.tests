// Compares the program with a plain model, on generated glossaries and lessons. The model never
// parses anything: it starts from a tree, and spells that in each wording.
import unicode
import ./audit
import ./columns { Column, Wording }
import ./glossary { Glossary }
import ./glossary_file
import ./handout
import ./testing/answers { rows_named }
import ./testing/characters { Ending, soft_breaks }
import ./testing/sheets { Four, Labelled, Sheet, Six, Three, as_pasted, csv_row, orders }
import ./translation

// `looks` is what a reader sees. An `own` word has the block's number added, so it's never shared.
table Word   | spelled: Str         | looks: Str {
  own        | "ᐃᑘ"                 | "ᐃᑘ"
  own_suffix | "-wâw / "            | "-wâw / "
  composed   | "kâ ᐅ"               | "kâ ᐅ"
  decomposed | "ka\u{302}\u{202f}ᐅ" | "kâ ᐅ"
  short      | "ka ᐅ"               | "ka ᐅ"
  first_half | "kâ"                 | "kâ"
  last_half  | "ᐅ"                  | "ᐅ"
  separators | "a,  b;"             | "a, b;"
}

// Each of a phrase's words stands after `at` of its slots, or else after the last.
data PlacedWord { word: Word, at: Four }
type PlacedWords = List<PlacedWord> where 1 <= it.size <= 4
data Cell { words: PlacedWords, order: Six, is_spaced: Bool }
type LabelledCell = empty | own(Cell) | like_main(order: Six, is_spaced: Bool)
data Row { unused_slots: Six, cells: [Cell; 3], left_empty: Wording?, labelled: [LabelledCell; 4] }
type Rows = List<Row> where 1 <= it.size <= 5

type LabelledColumns = List<Labelled> where it.size <= 4
data Model { rows: Rows, labelled: LabelledColumns }

table Sample | text: Str {
  name       | "[kâ ᐅ]"
  odd_name   | "[ ka\u{302}  // (\" ]"
  string     | `"a\" ] // \\"`
  broken     | "[{soft_breaks}]"
  unclosed   | "[a\u{2028}[b]"
  number     | "( 007.0)"
  blank      | "()"
}

type Literal = sample(Sample) | name(Text) | string(Text)

table Indent | text: Str {
  spaces     | "  "
  tab        | "\t"
  wide       | "\u{a0}\u{2003}"
}

table Comment   | start: Str {
  touching      | "//"
  three_slashes | "///"
  spaced        | "\t\u{a0}// ka\u{302} ᐅ [ \" "
}

// A slot that has no block in `inner` takes its literal. `typed` picks the learner's spelling.
data Node { row: Six, typed: Six, literals: [Literal; 3], inner: List<Node> }

// A block's line. `aside` is a comment on a line of its own above it.
data Step { node: Node, outdent: Three, aside: Text?, comment: (Comment, Text)?, ending: Ending }
type Steps = List<Step> where it.size <= 4

fn on_one_line(text: Str) -> Text { text.replace("\r", "").replace("\n", "") }

fn has_soft_break(text: Str) -> Bool { text.chars.any(c => soft_breaks.chars.has(c)) }

// Whether a [ comes after a soft line break in this name.
fn looks_unclosed(literal: Literal) -> Bool {
  spelled = spell_literal(literal)
  lines = unicode.split_where(spelled, c => has_soft_break("{c}"))
  spelled.starts_with("[") and lines[1..].any(line => line.has('['))
}

fn spell_literal(literal: Literal) -> Text {
  match literal {
    :sample(sample) => sample.text
    :name(text) => "[{on_one_line(text).replace("]", "")}]"
    :string(text) => "\"{on_one_line(text).replace(`\`, `\\`).replace(`"`, `\"`)}\""
  }
}

fn slot_count(row: Row) -> Int { 3 - row.unused_slots % 4 }

// Different wordings get the same labels, which aren't in alphabetical order.
fn labelled_column(model: Model, at: Int) -> Column {
  wording = model.labelled[at].wording
  Column { wording, label: "ᐅ {model.labelled[at..].count(each => each.wording == wording)}" }
}

// The wording's main column, and then its labelled ones.
fn columns_of(model: Model, wording: Wording) -> List<Column> {
  labelled = List.filled_by(model.labelled.size, at => labelled_column(model, at))
  [Column { wording }] + labelled.filter(column => column.wording == wording)
}

fn cell_of(model: Model, id: Int, column: Column) -> Cell? {
  row = model.rows[id]
  main = row.cells[Int(column.wording)]
  for at in 0..model.labelled.size {
    if labelled_column(model, at) != column { continue }
    return match row.labelled[at] {
      :empty => none
      :own(cell) => cell
      :like_main(order, is_spaced) => Cell { ..main, order, is_spaced }
    }
  }

  if row.left_empty == column.wording { none } else { main }
}

fn spellings(model: Model, id: Int, wording: Wording) -> List<Cell> {
  columns_of(model, wording).filter_map(column => cell_of(model, id, column))
}

fn slot_order(row: Row, cell: Cell) -> List<Int> {
  orders[cell.order].filter(slot => slot < slot_count(row))
}

// The words before each slot, and then those after the last.
fn gaps(rows: [Row], id: Int, cell: Cell, spelling: fn(Word) -> Text) -> List<Text> {
  last = slot_count(rows[id])
  List.filled_by(last + 1, gap => {
    cell.words
      .filter(placed => min(placed.at, last) == gap)
      .map(placed => {
        spelling(placed.word) + if placed.word is :own | :own_suffix { "{id}" } else { "" }
      })
      .join(" ")
  })
}

fn spell(rows: [Row], id: Int, cell: Cell, fillings: [Text]) -> Text {
  slots = slot_order(rows[id], cell)
  var parts = List<Text>()
  for at, words in gaps(rows, id, cell, word => "{word.spelled}") {
    if not words.is_empty() { parts.push(words) }
    if slots.get(at) is some(slot) { parts.push(fillings[slot]) }
  }

  parts.join(if cell.is_spaced { " " } else { "" })
}

// Each row and order of slots that this cell's phrase could be read as, once each.
fn readings(model: Model, id: Int, wording: Wording, cell: Cell) -> List<(Int, List<Int>)> {
  var found = List<(Int, List<Int>)>()
  for at, row in model.rows {
    for other in spellings(model, at, wording) {
      if looks(model, at, other) == looks(model, id, cell) {
        found.push_unique((at, slot_order(row, other)))
      }
    }
  }

  found
}

fn looks(model: Model, id: Int, cell: Cell) -> List<Text> {
  gaps(model.rows, id, cell, word => "{word.looks}")
}

fn glossary_of(model: Model, sheet: Sheet) -> Glossary {
  labelled = List.filled_by(model.labelled.size, at => labelled_column(model, at))
  all = Wording.all.map(wording => Column { wording }) + labelled
  titles = all.map(column => {
    name = ["syllabics", "Roman ", "ENGLISH"][Int(column.wording)]
    if column.label is some(label) { "{name}: {label}" } else { "{name}" }
  })

  slots: List<Text> = [`{a}`, `{b}`, `{c}`]
  var text = if sheet.is_from_windows { "\u{feff}" } else { "" }
  text.add(csv_row(sheet, as_pasted(sheet, titles), "notes, on roman; english", model.labelled))
  for id in 0..model.rows.size {
    phrases = all.map(column => {
      cell_of(model, id, column).map(cell => spell(model.rows, id, cell, slots))
        else sheet.in_gaps[Int(column.wording)]?.text
        else ""
    })

    text.add(csv_row(sheet, phrases, "\"kâ ᐅ\" (\{\n,;\t", model.labelled))
  }

  glossary_file.parse(text)
}

// A learner may type any spelling, and the program writes the one that was asked for.
type Writer = learner(Wording) | program(Column)

fn pick(model: Model, writer: Writer, node: Node) -> Cell? {
  id = node.row % model.rows.size
  match writer {
    :learner(wording) => {
      cells = spellings(model, id, wording)
      if cells.is_empty() { none } else { cells[node.typed % cells.size] }
    }
    :program(to) => ([to] + columns_of(model, to.wording))
      .filter_map(column => cell_of(model, id, column))
      .first_where(cell => readings(model, id, to.wording, cell).size == 1)
  }
}

fn spell_node(model: Model, writer: Writer, node: Node) -> Text {
  id = node.row % model.rows.size
  var fillings: List<Text> = node.literals.map(literal => spell_literal(literal))
  for slot, inner in node.inner.first_items(slot_count(model.rows[id])) {
    fillings[slot] = "({spell_node(model, writer, inner)})"
  }

  spell(model.rows, id, pick(model, writer, node) else panic("expected a spelling"), fillings)
}

// A node, and all that are inside it.
fn nodes_used(rows: [Row], node: Node) -> List<Node> {
  var used: List<Node> = [node]
  for inner in node.inner.first_items(slot_count(rows[node.row % rows.size])) {
    used.extend(nodes_used(rows, inner))
  }

  used
}

fn has_unclosed_name(rows: [Row], top: Node) -> Bool {
  nodes_used(rows, top).any(node => {
    slots = slot_count(rows[node.row % rows.size])
    node.literals[min(node.inner.size, slots)..slots].any(looks_unclosed)
  })
}

// A lesson that a learner wrote in `from`, and that's to be translated to `to`.
data Trial { model: Model, steps: List<Step>, indent: Indent, from: Wording, to: Column }

// With an `original`, each block is followed by a comment that has it as that writer spelled it.
fn Trial.spelled_by(self, writer: Writer, original: Writer? = none) -> Text {
  var text = "", depth = -1
  for step in @steps {
    if step.aside is some(aside) { text.add(" //{on_one_line(aside)}{step.ending.text}") }
    depth = max(depth + 1 - step.outdent, 0)
    text.add(@indent.text.repeat(depth) + spell_node(@model, writer, step.node))
    if step.comment is some((comment, rest)) { text.add(comment.start + on_one_line(rest)) }
    text.add(step.ending.text)
    if original is some(first) {
      text.add("{@indent.text.repeat(depth)}// {spell_node(@model, first, step.node)}")
      text.add(step.ending.text)
    }
  }

  text
}

fn Trial.source(self) -> Text { @spelled_by(:learner(@from)) }

// The line of each step's block, and the step.
fn Trial.numbered(self) -> List<(Int, Step)> {
  var found = List<(Int, Step)>(), line = 0
  for step in @steps {
    line += if step.aside is none { 1 } else { 2 }
    found.push((line, step))
  }

  found
}

// The lines that have a soft line break in a comment, or in a name that looks unclosed.
fn Trial.broken_lines(self) -> List<Int> {
  var broken = List<Int>()
  for (line, step) in @numbered() {
    if step.aside is some(aside) and has_soft_break(aside) { broken.push(line - 1) }
    if has_unclosed_name(@model.rows, step.node)
        or (step.comment is some((_, rest)) and has_soft_break(rest)) {
      broken.push(line)
    }
  }

  broken
}

// The lines that need a phrase which is missing or has two readings.
fn Trial.blocked_lines(self) -> List<Int> {
  @lines_where(node => is_blocked(@model, @from, @to, node))
}

// The lines whose blocks can't go in a handout's comments.
fn Trial.unshown_lines(self) -> List<Int> {
  @lines_where(node => has_soft_break(spell_node(@model, :learner(@from), node)))
}

fn Trial.lines_where(self, is_wrong: fn(Node) -> Bool) -> List<Int> {
  @numbered().filter(((_, step)) => is_wrong(step.node)).map(((line, _)) => line)
}

fn is_blocked(model: Model, from: Wording, to: Column, top: Node) -> Bool {
  nodes_used(model.rows, top).any(node => {
    typed = pick(model, :learner(from), node) else panic("expected a spelling")
    readings(model, node.row % model.rows.size, from, typed).size > 1
      or pick(model, :program(to), node) is none
  })
}

test "a lesson is translated there and back, unless a phrase is missing or shared" (
  model: Model,
  sheet: Sheet,
  drawn: Steps,
  indent: Indent,
  from: Wording,
  to: Wording,
) {
  for column in columns_of(model, to) { try_lesson(model, sheet, drawn, indent, from, column) }
}

test "each spelling of each block is translated to each column, or refused" (
  model: Model,
  sheet: Sheet,
) {
  literals: [Literal; 3] = [:name("a"), :name("b"), :name("c")]
  from = model.labelled.first()?.wording else :roman
  for row in 0..model.rows.size {
    for typed in 0..spellings(model, row, from).size {
      node = Node { row, typed, literals, inner: [] }
      step = Step { node, outdent: 0, aside: none, comment: none, ending: :lf }
      for to in Wording.all.flat_map(wording => columns_of(model, wording)) {
        try_lesson(model, sheet, [step], :spaces, from, to)
      }
    }
  }
}

fn try_lesson(
  model: Model,
  sheet: Sheet,
  drawn: [Step],
  indent: Indent,
  from: Wording,
  to: Column,
) {
  // Nobody can write a block in a wording that has no phrase for it.
  steps = drawn.filter(step => {
    nodes_used(model.rows, step.node).all(node => pick(model, :learner(from), node) is not none)
  })

  trial = Trial { model, steps, indent, from, to }
  glossary = glossary_of(model, sheet)
  broken_lines = trial.broken_lines()
  refused_lines = if broken_lines.is_empty() { trial.blocked_lines() } else { broken_lines }
  if refused_lines.is_empty() {
    try_translation(glossary, trial)
    try_handout(glossary, trial)
  } else {
    expect_refusal(glossary, trial, refused_lines)
  }
}

// The refusal is the same with and without --show-original.
fn expect_refusal(glossary: Glossary, trial: Trial, lines: [Int]) {
  source = trial.source()
  expect translation.translate(glossary, trial.from, trial.to, source) fails refusal
    and refusal.problems.map(problem => problem.line) == lines
    and handout.translate(glossary, trial.from, trial.to, source) fails same
    and same == refusal
}

fn try_translation(glossary: Glossary, trial: Trial) {
  source = trial.source()
  there = translation.translate(glossary, trial.from, trial.to, source)
  expect there == trial.spelled_by(:program(trial.to))

  ways_back = columns_of(trial.model, trial.from)
  for back in ways_back {
    again = translation.translate(glossary, trial.to.wording, back, there)
    expect again == trial.spelled_by(:program(back))
    if ways_back.size == 1 { expect again == source }
  }
}

fn try_handout(glossary: Glossary, trial: Trial) {
  shown = handout.translate(glossary, trial.from, trial.to, trial.source()) catch refusal {
    expect refusal.problems.map(problem => problem.line) == trial.unshown_lines()
    return
  }

  expect trial.unshown_lines() == []
  expect shown == trial.spelled_by(:program(trial.to), :learner(trial.from))
  for back in columns_of(trial.model, trial.from) {
    expect translation.translate(glossary, trial.to.wording, back, shown)
      == trial.spelled_by(:program(back), :learner(trial.from))
  }
}

test "the check lists just the missing translations and the phrases with two readings" (
  model: Model,
  sheet: Sheet,
) {
  // Each finding's rows, and how its message starts.
  var expected = List<(List<Int>, Text)>(), seen = Set<(Wording, List<Text>)>()
  for id in 0..model.rows.size {
    for wording in Wording.all {
      cells = spellings(model, id, wording)
      if cells.is_empty() {
        expected.push(([id + 2], "there's no {wording.name} phrase"))
      }

      for cell in cells {
        var rows = readings(model, id, wording, cell).map(((at, _)) => at + 2)
        if rows.size == 1 or seen.has((wording, looks(model, id, cell))) { continue }
        seen.add((wording, looks(model, id, cell)))

        rows.dedup()
        quoted = spell(model.rows, id, cell, [`{}`, `{}`, `{}`])
        reason = if rows.size > 1 { "could mean" } else { "has its slots in different orders" }
        expected.push((rows, "the {wording.name} phrase \"{quoted}\" {reason}"))
      }
    }
  }

  listed = audit.problems(glossary_of(model, sheet))
  expect listed.size == expected.size
  for at, (rows, start) in expected {
    expect listed[at].line == rows[0] and listed[at].message.starts_with(start)
    expect rows_named(listed[at].message) == rows
  }
}
