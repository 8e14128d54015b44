# Bilingual Block Lesson Translator

This program is for teachers who write programming lessons in Cree and English. A lesson is a list
of instruction blocks, such as `move (10) steps`, and the teachers' glossary gives each block's phrase
in Cree syllabics, Roman spelling and English.

The command `lessons` translates a lesson from one of those three wordings into another. It uses only
the glossary's phrases, moves each value to where the other wording has its slot, and leaves the
learner's names, strings and comments as they are. It can also check a glossary for gaps.

The Cree in examples/ is a placeholder that no speaker has reviewed. Use your own teachers' glossary.

## Translating a lesson
Open a terminal in this folder, and build the program once with `stet release -o out/lessons`. Then
give it a glossary, a lesson and two wordings, which may be `syllabics`, `roman` or `english`. In these
examples, you type what follows each `$`.

    $ cat examples/rabbit.txt
    // Wâpos the rabbit
    start
      set [ᐚᐳᐢ hops] to (pick from (1) to (6))
      repeat [ᐚᐳᐢ hops] times  // repeat isn't translated here
        move (10) steps
        say "tânisi, start!" (2) times

    $ out/lessons translate examples/glossary.csv examples/rabbit.txt --from english --to roman
    // Wâpos the rabbit
    mâcihtâ
      ((1) ohci (6) isko otina) astâ [ᐚᐳᐢ hops]
      [ᐚᐳᐢ hops]-wâw kîhtwâm  // repeat isn't translated here
        (10) tahkoskê
        (2)-wâw "tânisi, start!" itwê

To save the translation, add `> roman.txt` to that command. If you name no lesson, the program reads
one from standard input.

The `check` command lists a glossary's missing translations, and its phrases that could be read in
two ways:

    $ out/lessons check examples/glossary.csv
    examples/glossary.csv:8: there's no syllabics phrase for glossary row 8 ("jump", "kwâskohti")
    examples/glossary.csv:9: the syllabics phrase "ᓇᑮ" could mean glossary row 9 ("stop", "nakî") or row 10 ("pause", "nakî")
    examples/glossary.csv:9: the roman phrase "nakî" could mean glossary row 9 ("stop", "ᓇᑮ") or row 10 ("pause", "ᓇᑮ")

A lesson that needs one of those, or has a phrase that isn't in the glossary, isn't translated at
all, and the lines that stop it are listed. The program never changes a file.

| Exit code | Meaning |
|-|-|
| 0 | The lesson was translated, or the check found nothing. |
| 1 | The lesson can't be translated, or the check found something. |
| 2 | The command line is wrong, a file can't be read, or the glossary is malformed or lacks a label that you named. |
| 3 | The output couldn't be written. |
| 141 | The output's reader stopped early, as `head` does. |

## What to watch for
When you make a glossary:
- **Leave a cell empty until it has a translation.** A mark such as `TODO` or `?` is taken for a
  phrase. The check can't tell it from a translation, and it's written into lessons.
- **Don't title a column of notes with a wording and a colon,** such as `roman: notes`. That makes it
  a column of spellings, so your notes could be written into lessons.
- **Spell the wording in each title correctly.** A column titled `romn:plain` is taken for notes, with
  no warning. The check then misses its phrases, and one that it shares with another row is read as
  that row's. To be sure that a column is recognized, name it in `--to`, which refuses one that isn't.
- **Retype a title that looks right but isn't recognized.** Pasted text may have a direction mark,
  such as U+200E. The program doesn't ignore those as invisible, so a wording that has one counts as
  misspelled.
- **The check can't see letters that only look alike,** such as `ᕽ` and `ᕁ`. It takes them for
  different letters, so a learner's keyboard may decide which block is read.
- **The check can't see damage that leaves valid CSV.** If a file is cut off in its last cell, for
  example, what's left of that cell is taken for the phrase.

When you write a lesson:
- **Put strings in straight quotes,** as in `"tânisi"`. A word processor's curly ones, as in
  `“tânisi”`, are taken for part of the phrase.
- **Close every name and string.** One that's left open can run over a soft line break, such as
  Shift+Enter makes, as far as the next `]` or `"`. Unless the lesson is refused for that (see
  "A lesson"), whatever it takes in is copied untranslated, with no warning.
- **End a lesson with a line break if its handout will be joined to another.** Otherwise the next
  handout's first line becomes part of a comment, and isn't translated again.

## The glossary
It's a spreadsheet saved as "CSV UTF-8", with a row for each block. The first row names the columns
`syllabics`, `roman` and `english`, in any order. Other columns hold more spellings, or your own notes.
Invisible characters, which may come with pasted text, don't count in a title or a phrase.

    english,roman,syllabics
    say {message} {count} times,{count}-wâw {message} itwê,{count}ᐚᐤ {message} ᐃᑘ

A slot is a name in braces. A block has the same slots in every spelling, in any order, and a slot
may touch a word. An empty cell is a missing translation.

A cell also counts as empty if, apart from invisible characters and the spaces around it, it's exactly
one of a spreadsheet's error values: `#N/A`, `#NAME?`, `#REF!`, `#VALUE!`, `#DIV/0!`, `#NUM!`, `#NULL!`,
`#SPILL!` or `#ERROR!`.

Only the first row may have titles. If the cells of another name all three main columns, wherever they
are and in any order, the glossary is malformed. So to join two glossaries, put their columns in the
same order, and then delete the second's titles.

    g.csv:3: this row names the columns again. Only the first row may have titles.

Messages give the row that your spreadsheet shows, counting from 1 and including empty rows. Only
text that isn't valid CSV, such as an unclosed quote, is reported by its line in the file, since
that's mended in a text editor.

## Several spellings
A column titled with a wording, a colon and a label, such as `roman:macrons` or `english:singular`,
holds another spelling of that wording. There may be any number, anywhere, and their cells may be
empty. A label can't be empty, or be used twice for a wording. A row's spellings are in this order:
the main column, and then the labelled ones from left to right.

    $ echo '"tânisi" itwe (2)-waw' | out/lessons translate examples/spellings.csv --from roman --to roman:macrons
    (2)-wāw "tânisi" itwē

| Option | What it does |
|-|-|
| `--from roman` | Reads every Roman spelling, mixed freely. Arguments go by the slots of the one that matched. |
| `--from roman:macrons` | The same, so that you can swap the two options. |
| `--to roman` | Writes each block's first spelling that has just one reading. |
| `--to roman:macrons` | Tries that column first, and then goes on in the same way. |

A phrase could be read in two ways if different rows have it, in any columns of one wording, or if
one row has it with its slots in different orders. It's then never read or written, but its block's
other spellings still work. A translation is only missing if the row has no spelling in that wording.

## A lesson
It's UTF-8 text with one block on each line. Indent a block to put it inside the one above. `//`
starts a comment. Each slot is filled with one of these:

| Argument | Example | Translated? |
|-|-|-|
| a learner's name for something | `[my score]` | no |
| a string, with `\"` for a quote and `\\` for a backslash | `"tânisi"` | no |
| a number: digits, points and commas after any `+` or `-` | `(10)`, `(-2.5)` | no |
| a blank to fill in later | `()` | no |
| another block | `(pick from (1) to (6))` | yes |

Only LF, CR LF and CR end a line. A word processor may put in a **soft line break**, as for
Shift+Enter, which looks like a new line but doesn't start one. Those are U+000B, U+000C, U+0085,
U+2028 and U+2029. One that's inside a name or a string is kept. Anywhere else, even in a comment,
it could hide a block, so the lesson is refused until you replace it:

    lesson.txt:1: this line has a soft line break (U+000B). Use an ordinary line break.

One in a name counts as outside it if a `[` comes later in that same name, since you've probably left
out a `]`.

## A bilingual handout
With `--show-original`, `translate` adds a comment under each line that has a block:

    $ printf 'start\n  move (10) steps  // not too far\n' > lesson.txt
    $ out/lessons translate examples/glossary.csv lesson.txt --from english --to roman --show-original
    mâcihtâ
    // start
      (10) tahkoskê  // not too far
      // move (10) steps

The added line has the block's indentation, and the block exactly as you typed it, with all its
arguments. Your own comment stays on the translated line. A handout is a lesson too, and if you
translate it again, its added lines stay like any other comments.

A comment can't have a soft line break, so this option also refuses a lesson that has one in a name
or a string. Remove the break, or translate without the option.

## What's proved, and what's tested
A proof covers every glossary and every lesson, in any run that doesn't crash. A test only tries
examples. Neither can tell whether the glossary's Cree is right, or lifts the limits under "What to
watch for".

**These rules are proved:**
- A lesson or a handout that the program wrote can be translated back. You get the same blocks, with
  each argument in the slot of the same name.
- Each block is written with a phrase from its own row of the glossary, in the spelling that you asked
  for if that has one reading. Which accepted spelling you typed never changes the translation.
- A phrase that could be read in two ways is never read or written.
- Names, strings, numbers, comments and indentation keep their exact characters, and no other words
  are left untranslated.
- Once a lesson's brackets, indentation and line breaks are accepted, only an unknown phrase, a missing
  translation or a phrase with two readings can stop it. No part of a refused lesson's translation is
  printed.
- A handout is the translation with each block added below its line, just as it was typed. The only
  extra reason to refuse one is a soft line break in a name or a string.
- In the columns whose titles are recognized, every phrase is read into its own row's block. A
  glossary that has a second row of titles is refused.
- The check finds every missing translation and every phrase with two readings, and nothing else.

**One thing is checked on every run.** The program reads its translation again before printing it,
and crashes unless it finds the lines that it meant to write. The proofs about whole lessons rely on
that check. That it never fails is only tested.

**The rest is only tested,** with written and generated examples and with very large files. That
includes:
- which spellings count as the same phrase, slot name or label, which characters a title ignores, and
  which cells are error values
- how indentation nests blocks, and just which lessons and glossaries are refused as malformed
- the messages and hints, the row numbers in them, and that each one is printed
- how the command reads its options, opens your files and chooses its exit code, and that it adds no
  refusal of its own
