# Bilingual Block Lesson Translator

`lessons` converts nested teaching programs between Cree syllabics, Roman spelling and English. It
uses only the phrases in a teachers' glossary, moves each argument to where the other wording has
its slot, and leaves the learner's names, strings and comments as they are.

The Cree in examples/ is a placeholder that no speaker has reviewed. Use your own teachers' glossary.

## Running it
Build it with `stet release -o out/lessons`. Then translate a lesson, from a file or standard input:

    $ cat examples/rabbit.txt
    // Wâpos the rabbit
    start
      set [ᐚᐳᐢ hops] to (pick from (1) to (6))
      repeat [ᐚᐳᐢ hops] times  // repeat isn't translated here
        move (10) steps
        say "tânisi, start!" (2) times

    $ out/lessons translate examples/glossary.csv examples/rabbit.txt --from english --to roman
    // Wâpos the rabbit
    mâcihtâ
      ((1) ohci (6) isko otina) astâ [ᐚᐳᐢ hops]
      [ᐚᐳᐢ hops]-wâw kîhtwâm  // repeat isn't translated here
        (10) tahkoskê
        (2)-wâw "tânisi, start!" itwê

List a glossary's missing translations, and its phrases that could be read in two ways:

    $ out/lessons check examples/glossary.csv
    examples/glossary.csv:8: there's no syllabics phrase for glossary row 8 ("jump", "kwâskohti")
    examples/glossary.csv:9: the syllabics phrase "ᓇᑮ" could mean glossary row 9 ("stop", "nakî") or row 10 ("pause", "nakî")
    examples/glossary.csv:9: the roman phrase "nakî" could mean glossary row 9 ("stop", "ᓇᑮ") or row 10 ("pause", "ᓇᑮ")

A lesson that needs one of those, or has a phrase that isn't in the glossary, isn't translated, and
the lines that stop it are listed. The program never changes a file.

| Exit code | Meaning |
|-|-|
| 0 | The lesson was translated, or the check found nothing. |
| 1 | The lesson can't be translated, or the check found something. |
| 2 | The command line is wrong, a file can't be read, or the glossary is malformed or lacks a label that you named. |
| 3 | The output couldn't be written. |
| 141 | The output's reader stopped early, as `head` does. |

## What to watch for
When you make a glossary:
- **Leave a cell empty until it has a translation.** A mark such as `TODO` or `?` is taken for a
  phrase. The check can't tell it from a translation, and it's written into lessons.
- **Don't title a column of notes with a wording and a colon,** such as `roman: notes`. That makes it
  a column of spellings, so your notes could be written into lessons.
- **Spell the wording in each title correctly.** A column titled `romn:plain` is taken for notes, with
  no warning. The check then misses its phrases, and one that it shares with another row is read as
  that row's. To be sure that a column is recognized, name it in `--to`, which refuses one that isn't.
- **Retype a title that looks right but isn't recognized.** Pasted text may have a direction mark,
  such as U+200E. The program doesn't ignore those as invisible, so a wording that has one counts as
  misspelled.
- **The check can't see letters that only look alike,** such as `ᕽ` and `ᕁ`. It takes them for
  different letters, so a learner's keyboard may decide which block is read.
- **The check can't see damage that leaves valid CSV.** If a file is cut off in its last cell, for
  example, what's left of that cell is taken for the phrase.

When you write a lesson:
- **Put strings in straight quotes,** as in `"tânisi"`. A word processor's curly ones, as in
  `“tânisi”`, are taken for part of the phrase.
- **Close every name and string.** One that's left open can run over a soft line break, such as
  Shift+Enter makes, as far as the next `]` or `"`. Unless the lesson is refused for that (see
  "A lesson"), whatever it takes in is copied untranslated, with no warning.
- **End a lesson with a line break if its handout will be joined to another.** Otherwise the next
  handout's first line becomes part of a comment, and isn't translated again.

## The glossary
It's a spreadsheet saved as "CSV UTF-8", with a row for each block. The first row names the columns
`syllabics`, `roman` and `english`, in any order. Other columns hold more spellings, or your own notes.
Invisible characters, which may come with pasted text, don't count in a title or a phrase.

    english,roman,syllabics
    say {message} {count} times,{count}-wâw {message} itwê,{count}ᐚᐤ {message} ᐃᑘ

A slot is a name in braces. A block has the same slots in every spelling, in any order, and a slot
may touch a word. An empty cell is a missing translation.

A cell also counts as empty if, apart from invisible characters and the spaces around it, it's exactly
one of a spreadsheet's error values: `#N/A`, `#NAME?`, `#REF!`, `#VALUE!`, `#DIV/0!`, `#NUM!`, `#NULL!`,
`#SPILL!` or `#ERROR!`.

Only the first row may have titles. If the cells of another name all three main columns, wherever they
are and in any order, the glossary is malformed. So to join two glossaries, put their columns in the
same order, and then delete the second's titles.

    g.csv:3: this row names the columns again. Only the first row may have titles.

Messages give the row that your spreadsheet shows, counting from 1 and including empty rows. Only
text that isn't valid CSV, such as an unclosed quote, is reported by its line in the file, since
that's mended in a text editor.

## Several spellings
A column titled with a wording, a colon and a label, such as `roman:macrons` or `english:singular`,
holds another spelling of that wording. There may be any number, anywhere, and their cells may be
empty. A label can't be empty, or be used twice for a wording. A row's spellings are in this order:
the main column, and then the labelled ones from left to right.

    $ echo '"tânisi" itwe (2)-waw' | out/lessons translate examples/spellings.csv --from roman --to roman:macrons
    (2)-wāw "tânisi" itwē

| Option | What it does |
|-|-|
| `--from roman` | Reads every Roman spelling, mixed freely. Arguments go by the slots of the one that matched. |
| `--from roman:macrons` | The same, so that you can swap the two options. |
| `--to roman` | Writes each block's first spelling that has just one reading. |
| `--to roman:macrons` | Tries that column first, and then goes on in the same way. |

A phrase could be read in two ways if different rows have it, in any columns of one wording, or if
one row has it with its slots in different orders. It's then never read or written, but its block's
other spellings still work. A translation is only missing if the row has no spelling in that wording.

## A lesson
It's UTF-8 text with one block on each line. Indent a block to put it inside the one above. `//`
starts a comment. Each slot is filled with one of these:

| Argument | Example | Translated? |
|-|-|-|
| a learner's name for something | `[my score]` | no |
| a string, with `\"` for a quote and `\\` for a backslash | `"tânisi"` | no |
| a number: digits, points and commas after any `+` or `-` | `(10)`, `(-2.5)` | no |
| a blank to fill in later | `()` | no |
| another block | `(pick from (1) to (6))` | yes |

Only LF, CR LF and CR end a line. A word processor may put in a **soft line break**, as for
Shift+Enter, which looks like a new line but doesn't start one. Those are U+000B, U+000C, U+0085,
U+2028 and U+2029. One that's inside a name or a string is kept. Anywhere else, even in a comment,
it could hide a block, so the lesson is refused until you replace it:

    lesson.txt:1: this line has a soft line break (U+000B). Use an ordinary line break.

One in a name counts as outside it if a `[` comes later in that same name, since you've probably left
out a `]`.

## A bilingual handout
With `--show-original`, `translate` adds a comment under each line that has a block:

    $ printf 'start\n  move (10) steps  // not too far\n' > lesson.txt
    $ out/lessons translate examples/glossary.csv lesson.txt --from english --to roman --show-original
    mâcihtâ
    // start
      (10) tahkoskê  // not too far
      // move (10) steps

The added line has the block's indentation, and the block exactly as you typed it, with all its
arguments. Your own comment stays on the translated line. A handout is a lesson too, and if you
translate it again, its added lines stay like any other comments.

A comment can't have a soft line break, so this option also refuses a lesson that has one in a name
or a string. Remove the break, or translate without the option.

## What's proved, and what's tested
**Proved,** for any glossary and any lesson, in a run that doesn't crash:
- **There and back.** A lesson that was translated is never refused on the way back, with or without
  a label, however it mixed spellings. It then has the same blocks, nested in the same way, with each
  argument in the slot of the same name. If it was spelled and spaced exactly as the way back writes
  it, it comes back as the very same text. A handout comes back with the same blocks too, and keeps
  its added lines.
- **Handouts.** `--show-original` adds one line under each line that has a block, and no others. It's
  a comment with that block just as it was typed, and ends as the original did. Taking out each added
  line, with the line break before it, gives exactly the translation without the option. The only
  extra reason to refuse a lesson with this option is a soft line break in a name or a string.
- **Any spelling.** Retyping a lesson's blocks in other accepted spellings never changes its
  translation.
- **The learner's text.** Reading and printing a lesson lose no character. No part of a name, a
  string or a comment is taken for a block's words, and a translation leaves all of them as they
  were, along with its numbers and indentation.
- **Numbers.** Once a line's brackets are accepted, whatever in parentheses is digits, with any
  points and commas after an optional sign, is a number, however long it is. Nothing else is one.
  A number or a blank is never taken for a block.
- **Nothing is skipped.** All that's copied from outside a line's block is a comment, spaces and
  invisible characters. A comment runs to the next LF or CR. A lesson that's translated has no soft
  line break outside its names and strings, and none that has a `[` after it in the same name.
- **The teachers' wording.** A translated block is spelled exactly as one of its own row's cells. That's
  the one that was asked for if it has one reading, or else the wording's first that has.
- **Reading the glossary.** Each row that has a phrase becomes one block. Each filled cell in a
  wording's columns becomes one of its spellings, in the order given under "Several spellings". A
  spelling has its cell's exact words and slots, apart from spaces and invisible characters around
  the phrase, and how a slot's name was typed. A cell with only an error value counts as empty, and
  no block has one as its phrase.
- **Titles.** Two that differ only in invisible characters name the same column, or are both for notes.
  A glossary is refused if a row below the first names all three main columns.
- **No guessing.** A phrase is only read or written if exactly one block has it, with its slots in
  just one order.
- **Refusals,** without `--show-original`. Once its brackets, indentation and line breaks are
  accepted, a lesson is refused only for lines that have an unknown phrase, a phrase with two
  readings, or a block that has no spelling with one reading to be written in. All of those lines
  are found, and no others, once each and in order.
- **The check** finds every missing translation and every phrase with two readings, once each and in
  order, and nothing else. If it finds nothing, no lesson is refused for either of those reasons.
- **The commands.** `translate` prints the translation that was asked for and nothing else on standard
  output, and no part of it if the lesson is refused. It only succeeds if the glossary has the labels
  that were named. `check` looks at the glossary that was read, and only passes if it found nothing.

**Checked on every run:** the translation's text is parsed again before it's printed, and the program
crashes unless that gives the very lines that were meant. The proofs about a whole lesson rely on
this check. That it never fails is only tested, with phrases of generated characters.

**Only tested,** since the proofs stop here:
- Which spellings count as the same phrase, slot name or label, which cells are error values, and
  what's left of a title without its invisible characters. The proofs take the program's word for it.
- How indentation nests blocks, and just which brackets, indentation and glossaries are refused as
  malformed. Likewise which lines are listed for a soft line break, and which break is named.
- That `--show-original` leaves a refused lesson's messages as they are, and which characters an
  added line drops from the indentation as invisible.
- That the command prints a message for every refused line that was found, and adds no refusal of
  its own to those above once it has read the files and found the labels.
- The words of messages and hints, a glossary's row numbers, how the check's findings are printed,
  reading the command line, which file is opened, and the exit codes.

Generated glossaries and lessons are compared with a separate model. They vary in separators, column
order, labelled columns, quoting, invisible characters in titles, error values, the words of each
phrase, which spelling a learner types, and the characters of names, strings and comments. Nesting has
a model of its own, and spelling, titles and layout are tried on each character up to U+FFFF.
Invisible characters are tried at each place in sample titles, cells and a lesson, and soft line
breaks in each part of a line. Row numbers are tried on generated sheets with empty rows and cells of
several lines. Rows of titles, joined sheets, unclosed names and the hyphens in hints are generated too.

A script takes 100,000 lines there and back with a glossary of 10,000 blocks, and does the same for a
number of three million digits. It also respells a lesson with 20,000 labelled columns. Handouts are
compared with the model too, and are tried with generated indentation and line endings, and on the
script's 100,000 lines.
