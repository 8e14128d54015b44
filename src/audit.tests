import ./glossary_file
import ./testing/answers { with_lines }

fn listed(rows: [Text]) -> List<Text> {
  glossary = glossary_file.parse("syllabics,roman,english\n" + rows.join("\n"))
  with_lines(problems(glossary))
}

test "each empty cell is listed" {
  expect listed([", ,jump", "ᓇᑮ,nakî,"]) == [
    `2: there's no syllabics phrase for glossary row 2 ("jump")`,
    `2: there's no roman phrase for glossary row 2 ("jump")`,
    `3: there's no english phrase for glossary row 3 ("ᓇᑮ", "nakî")`,
  ]
}

test "phrases that differ only in slot names, spacing or encoding are listed once, together" {
  rows: List<Text> = [`a {x} {y},{x} â {y},d {x} {y}`, `b {x} {y},{y}â{x},e {x} {y}`]
  expect listed(rows + [`c {p} {q},{p} a` + "\u{302}" + ` {q},f {p} {q}`]) == [
    `2: the roman phrase "{} â {}" could mean glossary row 2 ("a {x} {y}", "d {x} {y}")`
      + ` or row 3 ("b {x} {y}", "e {x} {y}") or row 4 ("c {p} {q}", "f {p} {q}")`,
  ]
}

test "a shared phrase names every block that has it, by its row if it has no other phrase" {
  expect listed(List.filled(5, ",a,"))[1]
    == `2: the roman phrase "a" could mean glossary row 2 or row 3 or row 4 or row 5 or row 6`
}

test "phrases that a lesson can tell apart aren't listed" {
  expect listed([]) == []
  expect listed(["a,b,c", "b,c,a"]) == []
  expect listed(["a,nipiy,turn 90", `b {n},nîpiy {n},turn {n}`, `c {n},{n} nîpiy,turn {n} 90`])
    == []
}

test "a soft hyphen doesn't hide a shared phrase" {
  expect listed(["a,nakî,stop", "b,na\u{ad}kî,pause"]) == [
    `2: the roman phrase "nakî" could mean glossary row 2 ("a", "stop") or row 3 ("b", "pause")`,
  ]
}

test "a zero-width space isn't a translation" {
  expect listed(["\u{200b},nakî,stop"])
    == [`2: there's no syllabics phrase for glossary row 2 ("nakî", "stop")`]
}

test "a row is quoted by its first spellings, in the order of the main columns" {
  rows = [
    "english:b,roman:b,syllabics,english,roman,syllabics:b",
    `e {x},{x}a,,d {x},{x} a,ᐅ {x}`,
    `f {x},{x}  a,ᐊ {x},,,ᐊ{x}`,
  ]
  expect problems(glossary_file.parse(rows.join("\n"))).map(problem => problem.message) == [
    `the roman phrase "{} a" could mean glossary row 2 ("ᐅ {x}", "d {x}")`
      + ` or row 3 ("ᐊ {x}", "f {x}")`,
  ]
}
