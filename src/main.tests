// These tests run the real main on a simulated machine. Their Cree is a placeholder that no speaker
// has reviewed.
import server/scenarios { CommandResult, run_command, start_command, write_file }

const sample: [u8] = embed "../examples/glossary.csv"
const spellings: [u8] = embed "../examples/spellings.csv"
const to_roman = "translate g.csv --from english --to roman"

fn with_tool(scene: fn()) {
  lesson = "start // go\n  say \"a\\\"\" (move (1) steps) times\r\n  set [b] to ()\n"
  scenarios.run(main, autostart: false, files: [("g.csv", sample), ("in", lesson)], scene)
}

// ---- Input, output and exit codes

test "a lesson is translated from a file or from standard input" with scenarios {
  with_tool(() => {
    stdout = "mâcihtâ // go\n  ((1) tahkoskê)-wâw \"a\\\"\" itwê\r\n  () astâ [b]\n"
    expect run_command("{to_roman} in") == CommandResult { stdout }
    expect run_command(to_roman, input: "jump") == CommandResult { stdout: "kwâskohti" }
    expect run_command("{to_roman} -", input: "jump") == CommandResult { stdout: "kwâskohti" }
  })
}

test "a lesson that can't be translated prints only its problems, and exits with 1" with scenarios {
  with_tool(() => {
    write_file("bad", "start\nhop\nsay (1) times")
    stderr = "bad:2: no english phrase matches \"hop\"\n"
      + "bad:3: no english phrase matches \"say \{} times\"\n"
    expect run_command("{to_roman} bad") == CommandResult { exit_code: 1, stderr }
    expect run_command(to_roman, input: "say (")
      == CommandResult { exit_code: 1, stderr: "standard input:1: a ( has no )\n" }
  })
}

test "input that can't be used exits with 2" with scenarios {
  with_tool(() => {
    expect run_command("{to_roman} x")
      == CommandResult { exit_code: 2, stderr: "lessons: \"x\": no such file or folder\n" }

    stderr = "lessons: standard input isn't UTF-8 text. Save it again as UTF-8.\n"
    expect run_command(to_roman, input: [0xe2, '\n']) == CommandResult { exit_code: 2, stderr }
    expect run_command("translate g.csv in --from english --to french").exit_code == 2

    write_file("g.csv", "english,roman,syllabics\na,b")
    expect run_command("{to_roman} in") == CommandResult {
      exit_code: 2,
      stderr: "g.csv:2: this row has 2 cells, but the first row has 3\n",
    }
  })
}

test "a message doesn't pass a lesson's control characters to the terminal" with scenarios {
  with_tool(() => {
    stderr = "standard input:1: no english phrase matches \"\u{fffd}c\"\n"
    expect run_command(to_roman, input: "\u{1b}c") == CommandResult { exit_code: 1, stderr }
  })
}

test "a reader that goes away ends the tool with 141" with scenarios {
  with_tool(() => {
    process = start_command("{to_roman} in")
    process.close_output()
    expect process.wait_for_exit(1m) == 141
  })
}

// ---- Reading a lesson's blocks

test "a spreadsheet's export translates a lesson, whatever spaces its learner typed"
    with scenarios {
  with_tool(() => {
    rows = [
      "\u{feff}Syllabics;notes;English;Roman",
      ";Looks;;",
      `{count}ᐚᐤ {message} ᐃᑘ;"placeholder; not reviewed";say {message}, {count} times;`
        + `{count}-wâw {message} itwê`,
      "",
      `{b} ᐅᐦᒋ {a};;{a} / {b};{b} ohci {a}`,
    ]
    write_file("g.csv", rows.join("\r\n") + "\r\n")
    input = "((2) ᐅᐦᒋ [ᐚᐳᐢ  ᐅᐦᒋ])ᐚᐤ\u{202f}\"ᐃᑘ // ᐃᑘ\"ᐃᑘ// ᐃᑘ\n"
    expect run_command("translate g.csv --from syllabics --to english", input: input.bytes)
      == CommandResult { stdout: "say \"ᐃᑘ // ᐃᑘ\", ([ᐚᐳᐢ  ᐅᐦᒋ] / (2)) times// ᐃᑘ\n" }
  })
}

test "accents tell phrases apart, however they're encoded" with scenarios {
  with_tool(() => {
    write_file("g.csv", "english\troman\tsyllabics\none\twâ\tᐘ\ntwo\twā\tᐊᐧ\nthree\twa\tᐗ\n")
    input = "wa\u{304}\n\twa\u{302} // wa\u{302}\nw\u{ad}a\n"
    expect run_command("translate g.csv --from roman --to syllabics", input: input.bytes)
      == CommandResult { stdout: "ᐊᐧ\n\tᐘ // wa\u{302}\nᐗ\n" }
  })
}

test "indentation and brackets are reported before any unknown phrase" with scenarios {
  with_tool(() => {
    stderr = "standard input:3: the indentation doesn't line up with any block above\n"
      + "standard input:4: a [ has no ]\n"
    expect run_command(to_roman, input: "hop\n  move (1) steps\n\tmove (2) steps\nmove [x steps\n")
      == CommandResult { exit_code: 1, stderr }
  })
}

test "a phrase that many rows share is refused with the first three" with scenarios {
  with_tool(() => {
    write_file(
      "g.csv",
      "english,roman,syllabics\na,TODO,ᐊ\nb,TODO,ᐱ\nc,TODO,ᒋ\nd,TODO,ᑎ\ne,TODO,ᐃ\n",
    )
    stderr = `standard input:1: the roman phrase "TODO" could mean glossary row 2 ("a", "ᐊ")`
      + ` or row 3 ("b", "ᐱ") or row 4 ("c", "ᒋ") or 2 more, which the check command lists`
      + "\n"
    expect run_command(to_roman, input: "e\n") == CommandResult { exit_code: 1, stderr }
  })
}

test "a hint from another wording tries roman before english" with scenarios {
  with_tool(() => {
    write_file("g.csv", "english,roman,syllabics\nmina,a,ᐊ\nand,mîna,ᒦᓇ\n")
    stderr = "standard input:1: no syllabics phrase matches \"mina\"."
      + " Did you mean the roman phrase \"mîna\"?\n"
    expect run_command("translate g.csv --from syllabics --to english", input: "mina\n")
      == CommandResult { exit_code: 1, stderr }
  })
}

test "a phrase that only lacks a syllabics hyphen is refused with a hint" with scenarios {
  with_tool(() => {
    write_file("g.csv", "english,roman,syllabics\nstop,kâ-nakît,ᑳ᐀ᓇᑮᐟ\n")
    stderr = "standard input:1: no syllabics phrase matches \"ᑳᓇᑮᐟ\"."
      + " Did you mean the syllabics phrase \"ᑳ᐀ᓇᑮᐟ\"?\n"
    expect run_command("translate g.csv --from syllabics --to english", input: "ᑳᓇᑮᐟ\n")
      == CommandResult { exit_code: 1, stderr }
  })
}

// ---- Soft line breaks

test "a lesson with a soft line break is refused, and not left untranslated" with scenarios {
  (input, line, code) = each(
    ("start // begin\u{b}move (10) steps\n", 1, "U+000B"),
    ("// Wâpos\u{2028}start\u{2028}  move (10) steps\n", 1, "U+2028"),
    ("start\n\u{c}  move (10) steps\n", 2, "U+000C"),
  )
  with_tool(() => {
    stderr = "standard input:{line}: this line has a soft line break ({code})."
      + " Use an ordinary line break.\n"
    expect run_command(to_roman, input: input.bytes) == CommandResult { exit_code: 1, stderr }
  })
}

test "a soft line break in a name or a string is kept" with scenarios {
  with_tool(() => {
    expect run_command(to_roman, input: "say \"a\u{b}b\" [c\u{2028}d] times // kept\n")
      == CommandResult { stdout: "[c\u{2028}d]-wâw \"a\u{b}b\" itwê // kept\n" }
  })
}

test "an unclosed name doesn't swallow the block after a soft line break" with scenarios {
  with_tool(() => {
    write_file("in", "start\n  set [x to (1)\u{b}  set [y] to (2)\n")
    stderr = "in:2: this line has a soft line break (U+000B). Use an ordinary line break.\n"
    expect run_command("{to_roman} in{each("", " --show-original")}")
      == CommandResult { exit_code: 1, stderr }
  })
}

test "a soft line break is kept unless a [ comes later in the same name" with scenarios {
  with_tool(() => {
    write_file("in", "set [my\u{b}score] to [b]\nset [a[1\u{2028}b] to \"x\u{b}[y]\"\n")
    expect run_command("{to_roman} in")
      == CommandResult { stdout: "[b] astâ [my\u{b}score]\n\"x\u{b}[y]\" astâ [a[1\u{2028}b]\n" }
  })
}

// ---- Checking a glossary, and refusing a malformed one

test "check lists a glossary's gaps, and exits with 1 if it has any" with scenarios {
  with_tool(() => {
    stdout = """
      g.csv:8: there's no syllabics phrase for glossary row 8 ("jump", "kwâskohti")
      g.csv:9: the syllabics phrase "ᓇᑮ" could mean glossary row 9 ("stop", "nakî") or row 10 ("pause", "nakî")
      g.csv:9: the roman phrase "nakî" could mean glossary row 9 ("stop", "ᓇᑮ") or row 10 ("pause", "ᓇᑮ")

      """
    expect run_command("check g.csv") == CommandResult { exit_code: 1, stdout }

    write_file("g.csv", "english,roman,syllabics\nstop,nakî,ᓇᑮ\n")
    expect run_command("check g.csv") == CommandResult {}
    expect run_command("check in").exit_code == 2
  })
}

const with_long_note = "english,roman,syllabics,notes\nstart,mâcihtâ,ᒫᒋᐦᑖ,\"one\ntwo\nthree\"\n"

test "a message gives the spreadsheet's row, even below a note of several lines" with scenarios {
  with_tool(() => {
    rows = "jump,kwâskohti,,\n\n,,,\"Endings\r\nstill to agree\"\nstop,nakî,ᓇᑮ,\npause,nakî,ᓇᑮ,\n"
    write_file("g.csv", with_long_note + rows)
    stdout = """
      g.csv:3: there's no syllabics phrase for glossary row 3 ("jump", "kwâskohti")
      g.csv:6: the syllabics phrase "ᓇᑮ" could mean glossary row 6 ("stop", "nakî") or row 7 ("pause", "nakî")
      g.csv:6: the roman phrase "nakî" could mean glossary row 6 ("stop", "ᓇᑮ") or row 7 ("pause", "ᓇᑮ")

      """
    expect run_command("check g.csv") == CommandResult { exit_code: 1, stdout }
  })
}

test "a malformed row is named by its row, but invalid CSV by its line" with scenarios {
  with_tool(() => {
    write_file("g.csv", with_long_note + "jump \{,kwâskohti,,\nstop,\"nakî,,\n")
    stderr = "g.csv:3: the english phrase can't be used: its braces don't pair up\n"
      + "g.csv:6: a quote isn't closed\n"
    expect run_command("check g.csv") == CommandResult { exit_code: 2, stderr }
    expect run_command("{to_roman} in") == CommandResult { exit_code: 2, stderr }
  })
}

test "a stray comma is refused, and so are slashes that only look adjacent" with scenarios {
  with_tool(() => {
    rows = "wait, then go,pêho,ᐯᐦᐅ\nstop,nakî,ᓇᑮ\na /\u{200b}/ b,êkwa,ᐁᑿ\n"
    write_file("g.csv", "english,roman,syllabics\n" + rows)
    stderr = "g.csv:2: this row has 4 cells, but the first row has 3\n"
      + "g.csv:4: the english phrase can't be used:"
      + " it has // or ends with /, which could start a comment\n"
    expect run_command("check g.csv") == CommandResult { exit_code: 2, stderr }
  })
}

// ---- A glossary's titles

test "a damaged first row is read with its own separator, to say what's wrong" with scenarios {
  with_tool(() => {
    write_file("g.csv", "\nenglish;roman;syllabics;\"notes\" to keep\nstop;nakî;ᓇᑮ;\n")
    stderr = "g.csv:2: there's text after a cell's closing quote\n"
    expect run_command("check g.csv") == CommandResult { exit_code: 2, stderr }
  })
}

test "a second row of titles stops every command" with scenarios {
  rows = each(
    "english,roman,syllabics\nstart,mâcihtâ,ᒫᒋᐦᑖ\nenglish,syllabics,roman\nstop,ᓇᑮ,nakî\n",
    "english,roman,syllabics,notes\nstart,mâcihtâ,ᒫᒋᐦᑖ,\"two\nlines\"\n"
      + "\u{feff}English,syllabics,notes,Roman\nstop,ᓇᑮ,new,nakî\n",
  )
  with_tool(() => {
    write_file("g.csv", rows)
    stderr = "g.csv:3: this row names the columns again. Only the first row may have titles.\n"
    expect run_command(to_roman, input: "stop\n") == CommandResult { exit_code: 2, stderr }
    expect run_command("check g.csv") == CommandResult { exit_code: 2, stderr }
  })
}

test "an invisible character in a title doesn't hide a phrase's second reading" with scenarios {
  with_tool(() => {
    titles = "english,roman,syllabics,roman\u{200b}:plain\n"
    write_file("g.csv", titles + "stop,nakî,ᓇᑮ,naki\npause,naki,ᓇᑭ,\n")
    message = `the roman phrase "naki" could mean glossary row 2 ("stop", "ᓇᑮ")`
      + ` or row 3 ("pause", "ᓇᑭ")`
    expect run_command("translate g.csv --from roman --to english", input: "naki\n")
      == CommandResult { exit_code: 1, stderr: "standard input:1: {message}\n" }
    expect run_command("check g.csv")
      == CommandResult { exit_code: 1, stdout: "g.csv:2: {message}\n" }
  })
}

test "any title may have invisible characters, but a misspelled one is for notes" with scenarios {
  with_tool(() => {
    titles = "Eng\u{ad}lish,roman\u{2060},syllabics,\u{feff} Ro\u{200b}man:plain,romn:old\n"
    write_file("g.csv", titles + "start,mâcihtâ,ᒫᒋᐦᑖ,macihta,nakî\nstop,nakî,ᓇᑮ,,\n")
    expect run_command("{to_roman}:plain", input: "start\n  stop\n")
      == CommandResult { stdout: "macihta\n  nakî\n" }
  })
}

test "a title's wording that has a direction mark counts as misspelled" with scenarios {
  with_tool(() => {
    write_file("g.csv", "english,roman,syllabics,roman\u{200e}:plain\nstop,nakî,ᓇᑮ,naki\n")
    stderr = "lessons: the glossary has no column \"roman:plain\". It has no roman labels.\n"
    expect run_command("{to_roman}:plain", input: "stop\n")
      == CommandResult { exit_code: 2, stderr }
  })
}

// ---- A spreadsheet's error values

test "check lists a spreadsheet's error value as a missing translation" with scenarios {
  with_tool(() => {
    write_file(
      "g.csv",
      """
        english,roman,syllabics
        jump,kwâskohti,#N/A
        move \{n} steps, #NAME?\u{200b} ,\{n} ᑕᐦᑯᐢᑫ
        stop,nakî,TODO
        start,mâcihtâ,#N/A

        """,
    )
    stdout = """
      g.csv:2: there's no syllabics phrase for glossary row 2 ("jump", "kwâskohti")
      g.csv:3: there's no roman phrase for glossary row 3 ("move \{n} steps", "\{n} ᑕᐦᑯᐢᑫ")
      g.csv:5: there's no syllabics phrase for glossary row 5 ("start", "mâcihtâ")

      """
    expect run_command("check g.csv") == CommandResult { exit_code: 1, stdout }
  })
}

test "an error value is never a block's translation, but a learner may write one" with scenarios {
  with_tool(() => {
    write_file(
      "g.csv",
      """
        english,roman,syllabics,roman:macrons,roman:plain
        start,#REF!,ᒫᒋᐦᑖ,#VALUE!,macihta
        move \{n} steps,\{n} tahkoskê,#DIV/0!,#ERROR!,
        # of \{list},\{list} #,\{list} ᐊᑭᐦᑖ,,

        """,
    )
    write_file("in", "start\n  move (# of [#N/A]) steps  // #REF!\n")
    expect run_command("{to_roman}:macrons in")
      == CommandResult { stdout: "macihta\n  ([#N/A] #) tahkoskê  // #REF!\n" }
    expect run_command("translate g.csv --from roman --to english", input: "#REF!")
      == CommandResult {
        exit_code: 1,
        stderr: "standard input:1: no roman phrase matches \"#REF!\"\n",
      }
  })
}

test "a lesson that needs a cell with an error value is refused" with scenarios {
  with_tool(() => {
    write_file("g.csv", "english,roman,syllabics\njump,kwâskohti,#N/A\n")
    stderr = "standard input:1: there's no syllabics phrase for glossary row 2"
      + " (\"jump\", \"kwâskohti\")\n"
    expect run_command("translate g.csv --from english --to syllabics", input: "jump")
      == CommandResult { exit_code: 1, stderr }
  })
}

// ---- Several spellings

const clashing = """
  english,roman,syllabics,roman:macrons,roman:plain
  stop,nakî,ᓇᑮ,nakī,naki
  pause,nakî,ᐴᓂ,pōni,naki
  join \{a} with \{b},\{a} êkwa \{b},\{a} ᐁᑿ \{b},\{b} êkwa \{a},\{b} asici \{a}
  jump,,,kwāskohti,kwaskohti
  wait,pêho,ᐯᐦᐅ,pêho,peho
  rest,aywêpi,ᐊᔰᐱ,aywēpi,pêho

  """

test "spellings may be mixed, and each is read by its own slots" with scenarios {
  with_tool(() => {
    write_file("g.csv", spellings)
    input = """
      mācihtā // itwē
        (10) tahkoske
        "itwê" itwe ((6) isko (1) ohci otina)-waw
        ((1) ohci (6) isko otina)-wâw [wāpos] itwê

      """
    stdout = """
      start // itwē
        move (10) steps
        say "itwê" (pick from (1) to (6)) times
        say [wāpos] (pick from (1) to (6)) times

      """
    expect run_command("translate g.csv --from roman --to english", input: input.bytes)
      == CommandResult { stdout }
  })
}

test "a phrase whose slots have two orders is refused, but other spellings work" with scenarios {
  with_tool(() => {
    write_file("g.csv", clashing)
    write_file("in", "nakī\n[x] êkwa [y]\n[y] asici [x]\n")
    stderr = `in:2: the roman phrase "{} êkwa {}" has its slots in different orders`
      + " in glossary row 4\n"
    expect run_command("translate g.csv in --from roman --to english")
      == CommandResult { exit_code: 1, stderr }
    expect run_command(to_roman, input: "stop\njoin [x] with (jump)\nrest")
      == CommandResult { stdout: "nakī\n(kwāskohti) asici [x]\naywêpi" }
  })
}

test "check lists each phrase that has two readings once, in any column" with scenarios {
  with_tool(() => {
    write_file("g.csv", clashing)
    stdout = """
      g.csv:2: the roman phrase "nakî" could mean glossary row 2 ("stop", "ᓇᑮ") or row 3 ("pause", "ᐴᓂ")
      g.csv:2: the roman phrase "naki" could mean glossary row 2 ("stop", "ᓇᑮ") or row 3 ("pause", "ᐴᓂ")
      g.csv:4: the roman phrase "\{} êkwa \{}" has its slots in different orders in glossary row 4
      g.csv:5: there's no syllabics phrase for glossary row 5 ("jump", "kwāskohti")
      g.csv:6: the roman phrase "pêho" could mean glossary row 6 ("wait", "ᐯᐦᐅ") or row 7 ("rest", "ᐊᔰᐱ")

      """
    expect run_command("check g.csv") == CommandResult { exit_code: 1, stdout }
  })
}

test "a label chooses the spelling, wherever its column has one" with scenarios {
  with_tool(() => {
    write_file("g.csv", spellings)
    write_file("in", "start\n  move (1) step\n  (2) times say \"tânisi\"\n")
    expect run_command("{to_roman}:macrons in")
      == CommandResult { stdout: "mācihtā\n  (1) tahkoskê\n  (2)-wāw \"tânisi\" itwē\n" }
  })
}

test "a lesson is respelled, and a label on --from still reads every spelling" with scenarios {
  with_tool(() => {
    write_file("g.csv", spellings)
    write_file("in", "mācihtā // macihta\n  \"tānisi\" itwe (2)-waw\n")
    expect run_command("translate g.csv in --from roman:plain --to roman")
      == CommandResult { stdout: "mâcihtâ // macihta\n  (2)-wâw \"tānisi\" itwê\n" }
  })
}

test "a labelled spelling that has two readings is passed over" with scenarios {
  with_tool(() => {
    write_file("g.csv", clashing)
    expect run_command("{to_roman}:plain", input: "stop\npause\njoin [x] with (jump)\nwait\nrest\n")
      == CommandResult { stdout: "nakī\npōni\n(kwaskohti) asici [x]\npeho\naywêpi\n" }
  })
}

test "a label that the glossary lacks exits with 2, and lists those that it has" with scenarios {
  (column, labels) = each(
    ("roman:other", `Its roman labels are: "macrons", "plain"`),
    ("roman:Macrons", `Its roman labels are: "macrons", "plain"`),
    ("english:", `Its english labels are: "other"`),
    ("syllabics:plain", "It has no syllabics labels."),
  )
  options = each("--from english --to", "--to english --from")
  with_tool(() => {
    write_file("g.csv", spellings)
    stderr = "lessons: the glossary has no column \"{column}\". {labels}\n"
    expect run_command("translate g.csv in {options} {column}")
      == CommandResult { exit_code: 2, stderr }
  })
}

test "a label is known by how it looks, even if its column is empty" with scenarios {
  with_tool(() => {
    write_file("g.csv", "english,roman,syllabics,roman:â:b\nstop,nakî,,")
    expect run_command("{to_roman}:a\u{302}:b", input: "stop") == CommandResult { stdout: "nakî" }
    expect run_command("translate g.csv --from english --to Roman", input: "stop").exit_code == 2
  })
}

test "a labelled cell that has other slots makes the glossary malformed" with scenarios {
  with_tool(() => {
    row = `move {count} steps,{count} tahkoskê,{count} ᑕᐦᑯᐢᑫ,{n} tahkoskē`
    write_file("g.csv", "english,roman,syllabics,roman:macrons\n{row}\n")
    stderr = `g.csv:2: every wording needs the same slots, but english has {count},`
      + ` roman has {count}, syllabics has {count}, roman:macrons has {n}`
      + "\n"
    expect run_command("check g.csv") == CommandResult { exit_code: 2, stderr }
  })
}

// ---- Handouts

const for_handouts = """
  english,roman,syllabics,roman:plain,notes
  start,mâcihtâ,ᒫᒋᐦᑖ,macihta,placeholder Cree (not reviewed)
  repeat \{count} times,\{count}-wâw kîhtwâm,\{count}ᐚᐤ ᑮᐦᑤᒼ,,
  move \{count} steps,\{count} tahkoskê,\{count} ᑕᐦᑯᐢᑫ,\{count} tahkoske,
  say \{message} \{count} times,\{count}-wâw \{message} itwê,\{count}ᐚᐤ \{message} ᐃᑘ,\{message} itwe \{count}-waw,
  pick from \{low} to \{high},\{low} ohci \{high} isko otina,\{low} ᐅᐦᒋ \{high} ᐃᐢᑯ ᐅᑎᓇ,,
  jump,kwâskohti,,,

  """

fn expect_handout(options: Str, lesson: Str, stdout: Str) {
  with_tool(() => {
    write_file("g.csv", for_handouts)
    write_file("in", lesson)
    expect run_command("translate g.csv in {options} --show-original") == CommandResult { stdout }
    expect run_command("translate --show-original g.csv {options}", input: lesson.bytes)
      == CommandResult { stdout }
  })
}

test "--show-original adds a comment under each line that has a block" with scenarios {
  lesson = """
    // Wâpos the rabbit
    start

      repeat (pick from (1) to [my hops]) times
        move (10) steps  // not too far

    """
  stdout = """
    // Wâpos the rabbit
    ᒫᒋᐦᑖ
    // start

      ((1) ᐅᐦᒋ [my hops] ᐃᐢᑯ ᐅᑎᓇ)ᐚᐤ ᑮᐦᑤᒼ
      // repeat (pick from (1) to [my hops]) times
        (10) ᑕᐦᑯᐢᑫ  // not too far
        // move (10) steps

    """
  expect_handout("--from english --to syllabics", lesson, stdout)
}

test "an original is shown in the spelling and spacing that were typed" with scenarios {
  typed = `"a // \"b\""   itwe ( 2 )-waw`
  translated = `say "a // \"b\"" ( 2 ) times`
  expect_handout(
    "--from {each("roman", "roman:plain")} --to english",
    "ma\u{302}cihta\u{302}  \n  {typed}// mine\n",
    "start  \n// ma\u{302}cihta\u{302}\n  {translated}// mine\n  // {typed}\n",
  )
}

test "an added line ends as its original did, and repeats no byte-order mark" with scenarios {
  (to, lesson, stdout) = each(
    (
      "roman:plain",
      "\u{feff}start\r\n\tjump\r\n\tmove () steps",
      "\u{feff}macihta\r\n// start\r\n\tkwâskohti\r\n\t// jump\r\n\t() tahkoske\r\n\t// move () steps",
    ),
    (
      "roman",
      "start\n  jump\r\n// last\r  move (1) steps // end",
      "mâcihtâ\n// start\n  kwâskohti\r\n  // jump\r\n// last\r  (1) tahkoskê // end\r  // move (1) steps",
    ),
  )
  expect_handout("--from english --to {to}", lesson, stdout)
}

test "an original is shown even if its translation reads the same" with scenarios {
  expect_handout("--from roman --to roman", "mâcihtâ", "mâcihtâ\n// mâcihtâ")
}

test "lines that an earlier run added are ordinary comments" with scenarios {
  expect_handout(
    "--from roman --to syllabics",
    "mâcihtâ\n// start\n  (10) tahkoskê\n  // move (10) steps\n",
    "ᒫᒋᐦᑖ\n// mâcihtâ\n// start\n  (10) ᑕᐦᑯᐢᑫ\n  // (10) tahkoskê\n  // move (10) steps\n",
  )
}

test "with --show-original, a lesson is still refused by its own line numbers" with scenarios {
  with_tool(() => {
    write_file("g.csv", for_handouts)
    write_file("in", "start\n  move (10) steps\n  jump\n")
    stderr = "in:3: there's no syllabics phrase for glossary row 7 (\"jump\", \"kwâskohti\")\n"
    expect run_command("translate g.csv in --from english --to syllabics --show-original")
      == CommandResult { exit_code: 1, stderr }
  })
}

test "--show-original is in translate's help, and check doesn't take it" with scenarios {
  with_tool(() => {
    expect run_command("translate --help").stdout.contains("--show-original")

    checked = run_command("check g.csv --show-original")
    expect checked.exit_code == 2 and checked.stdout == ""
  })
}
