# Notes

## Open questions about the spec
- Should a mark that changes the direction of text, such as U+200E, be ignored in a title (rule 15)?
  Titles ignore just what phrases do, and a phrase that has such a mark is refused. So for now a
  wording that has one counts as misspelled, and a labelled column is then taken for notes.

## Rules that must always hold
1. Translating a lesson there and back gives me the same blocks, nested in the same way.
2. Every argument lands in the slot with the same name, wherever the other wording puts that slot.
3. Every phrase in a translation is one that the teachers wrote for that block. If they wrote none,
   I'm told so, and get no translation.
4. My names, strings, numbers and comments keep their exact characters.
5. A phrase that could be read in two ways is never guessed at, and never written into my lesson.
6. Checking a glossary lists every missing translation and every phrase that could be read in two
   ways, and nothing else.
7. If my lesson is translated, no block was skipped because of how my editor broke the lines.
8. The row that a message names is the row that I see in my spreadsheet.
9. Every number that I write by the rule is copied exactly, however long it is.
10. However I mix the teachers' spellings, a lesson that was translated can be translated back, with
    or without a label, to the same blocks with every argument in its slot.
11. Which accepted spelling I typed never changes the translation.
12. I get the spelling that I asked for wherever the teachers gave one with a single reading, and
    never one that they didn't write for that block.
13. If I take out each line that `--show-original` added, with the line break before it, I have
    exactly the translation that I get without the option.
14. Each added line shows the block above it just as I typed it.
15. Invisible characters in my glossary's titles never change an answer.
16. A row of titles, or one of the error values in README.md, is never read or written as a block's
    phrase.
17. A name whose `]` I left out never runs over a soft line break to swallow another name.

## Other rules
- The file formats are those in README.md. Every argument is in brackets or quotes, so a learner's
  name can never be mistaken for a word of the glossary.
- The program has no Cree of its own. The Cree in the samples and tests stays marked as a
  placeholder that no speaker has reviewed.
- A lesson is translated whole or not at all.
- Spellings count as the same only if they differ in the width of a space, in spaces beside a slot,
  in invisible characters, or in how Unicode encodes the same letter. So `â`, `ā`, `a` and `Â` are
  four letters, and `ᐘ` isn't `ᐊ` with a separate dot.
- The check doesn't warn of different letters that look alike, such as `ᕽ` and `ᕁ`. Those are for
  the teachers to judge.
- Two cells have the same phrase if they have the same words, with slots in the same places, in any
  columns of one wording. Slot names don't tell them apart. The phrase could be read in two ways if
  different rows have it, even identical rows, or if one row has it with its slots in different orders.
- Labels are compared as slot names are, so `Macrons` isn't `macrons`. A label may have colons in it.
  A message names a column as `roman:macrons`, however its title was spaced or its wording capitalized.
- In `--from` and `--to`, the wording is in lower case with no spaces, with or without a label. An
  empty label, as in `roman:`, is one that the glossary lacks. A column with no phrases still has its
  label. Labels are checked before the lesson is read, and `--from`'s comes first.
- A row with several bad phrases is refused for the first, taking the main columns before the
  labelled ones. A first row with several bad labels is refused for the leftmost.
- An invisible character, such as a soft hyphen or a zero-width space, doesn't count in a title, a
  phrase or indentation. A cell that has only those and spaces is empty, and those that start a cell
  are dropped. Any others in a phrase are written as they are.
- A gap in the glossary only stops the lessons that need it, but a malformed row stops every command.
- A phrase can't contain `( ) [ ] "`, `//` or a control character, end with `/`, be only a number,
  or use a slot twice, since it couldn't be read back from a lesson.
- A glossary's cells may be separated by commas, semicolons or tabs. Every row has as many cells as
  the first, and a row with no phrases is skipped.
- A second row of titles is refused as that, whatever else is wrong with its cells or their number.
  The rows below it are still checked against the first row. A labelled title names no main column.
- Any block may go in any slot, and may have blocks indented below it. The program doesn't judge
  whether a lesson makes sense.
- Spacing inside a phrase becomes the glossary's. Indentation, blank lines, trailing spaces, line
  endings (LF, CR LF or CR) and a byte-order mark are kept.
- A block's indentation has to extend that of the block above it, or equal that of one around it.
  A tab never equals spaces. A line with only a comment may be indented anyhow.
- A number has at least one of the digits 0 to 9, and may have spaces around it in its parentheses.
  `(1 000)`, `(1e3)` and `(1/2)` aren't numbers, and are refused as unknown phrases.
- A name ends at the first `]`. No argument runs over an LF or a CR.
- A line that's refused for a soft line break names the first that counts as outside a name or a
  string. The break doesn't count in that line's indentation, so the lines below aren't blamed for it.
  If the line's brackets or indentation are wrong too, its message is about those.
- A soft line break at either end of a glossary's phrase is dropped, like a space. Inside one it's
  a control character.
- Blocks on one line nest at most 1,000 deep, so that deeper input is refused and doesn't overflow
  the stack. Indentation has no limit.
- A refused lesson gets one message for each line that's wrong. Soft line breaks and mistakes in
  brackets and indentation are reported first, and phrases once those are mended.
- A refused line names the first three blocks that share its phrase, and counts the rest. The check
  names them all.
- An unknown phrase gets a hint if it matches one apart from accents, case, spaces and hyphens, or in
  another wording. The `--from` wording is tried first, and then the others, in the order syllabics,
  roman, english. Within a wording, the hint is the first such spelling in the first row that has one.
  Failing that, a phrase with a digit is told how to write a number. A hint is never applied.
- Hints treat the syllabics hyphen `᐀` (U+1400) as `-`. For translating and checking, the two differ.
- With `--show-original`, a block's line and its added line both end as the original did. If that
  had no ending, the added line has none, and the break between them is the ending of the line
  before, even a blank one, or LF if there's no line before.
- An added line doesn't repeat the invisible characters before its block. Those inside the block or
  at its end are part of what was typed, and are shown.
- `--show-original` refuses a soft line break that a name or a string could otherwise keep, since in a
  comment it would stop the handout from being translated back. That's only reported once nothing
  else stops the lesson. Each line that has one gets a message, which names its first.
