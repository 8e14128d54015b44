# Notes

## Rules that must always hold
1. However I mix the teachers' spellings, a lesson that was translated can be translated back, with
   or without a label, to the same blocks, nested in the same way.
2. Every argument lands in the slot with the same name, wherever the other wording puts that slot.
3. Every phrase in a translation is one that the teachers wrote for that block, and it's the spelling
   that I asked for wherever they gave one with a single reading. If they wrote none, I'm told so,
   and get no translation.
4. Which accepted spelling I typed never changes the translation.
5. My names, strings, numbers and comments keep their exact characters. That goes for every number
   that I write by the rule, however long it is.
6. A phrase that could be read in two ways is never guessed at, and never written into my lesson.
7. If my lesson is translated, no block was skipped because of how my editor broke the lines. A name
   whose `]` I left out never runs over a soft line break to swallow another name.
8. Each line that `--show-original` adds shows the block above it just as I typed it. If I take out
   each of those lines, with the line break before it, I have exactly the translation that I get
   without the option.
9. Checking a glossary lists every missing translation and every phrase that could be read in two
   ways, and nothing else.
10. The row that a message names is the row that I see in my spreadsheet.
11. Invisible characters in my glossary's titles never change an answer.
12. A row of titles, or one of the error values in README.md, is never read or written as a block's
    phrase.

## Other rules
The program has no Cree of its own. The Cree in the samples and tests is marked as a placeholder that
no speaker has reviewed.

### Phrases
- Spellings count as the same only if they differ in the width of a space, in spaces beside a slot,
  in invisible characters, or in how Unicode encodes the same letter. So `â`, `ā`, `a` and `Â` are
  four letters, and `ᐘ` isn't `ᐊ` with a separate dot.
- Two cells have the same phrase if they have the same words, with slots in the same places. Slot
  names don't tell them apart, and even identical rows give a phrase two readings.
- A phrase can't contain `( ) [ ] "`, `//` or a control character, end with `/`, be only a number,
  or use a slot twice, since it couldn't be read back from a lesson.
- A cell that has only spaces and invisible characters is empty. Invisible characters that start a
  cell are dropped, and any others in a phrase are written as they are.
- A soft line break at either end of a phrase is dropped, like a space. Inside one it's a control
  character.

### The glossary
- Cells may be separated by commas, semicolons or tabs. Every row has as many cells as the first,
  and a row with no phrases is skipped.
- A malformed row stops every command, even for a lesson that doesn't need that row.
- A row with several bad phrases is refused for the first, taking the main columns before the
  labelled ones. A first row with several bad labels is refused for the leftmost.
- A second row of titles is refused as that, whatever else is wrong with its cells or their number.
  The rows below it are checked against the first row. A labelled title names no main column.
- Labels are compared as slot names are, so `Macrons` isn't `macrons`. A label may have colons in it.
  A message names a column as `roman:macrons`, however its title was spaced or its wording capitalized.
- In `--from` and `--to`, the wording is in lower case with no spaces, with or without a label. An
  empty label, as in `roman:`, is one that the glossary lacks. A column with no phrases still has its
  label. Labels are checked before the lesson is read, and `--from`'s comes first.

### Lessons
- Any block may go in any slot, and may have blocks indented below it. The program doesn't judge
  whether a lesson makes sense.
- Spacing inside a phrase becomes the glossary's. Blank lines, trailing spaces, line endings and a
  byte-order mark are kept.
- A block's indentation has to extend that of the block above it, or equal that of one around it.
  A tab never equals spaces, and invisible characters don't count. A line with only a comment may be
  indented anyhow.
- A number has at least one of the digits 0 to 9, and may have spaces around it in its parentheses.
  `(1 000)`, `(1e3)` and `(1/2)` aren't numbers, and are refused as unknown phrases.
- A name ends at the first `]`. No argument runs over an LF or a CR.
- Blocks on one line nest at most 1,000 deep, so that deeper input is refused and doesn't overflow
  the stack. Indentation has no limit.

### Refusals and hints
- A refused lesson gets one message for each line that's wrong. Soft line breaks and mistakes in
  brackets and indentation are reported first, and phrases once those are mended.
- A line that's refused for a soft line break names the first that counts as outside a name or a
  string. The break doesn't count in that line's indentation, so the lines below aren't blamed for it.
  If the line's brackets or indentation are wrong too, its message is about those.
- A refused line names the first three blocks that share its phrase, and counts the rest. The check
  names them all.
- An unknown phrase gets a hint if it matches one apart from accents, case, spaces and hyphens,
  including the syllabics hyphen `᐀` (U+1400), or in another wording. The `--from` wording is tried
  first, and then the others, in the order syllabics, roman, english. Within a wording, the hint is
  the first such spelling in the first row that has one. Failing that, a phrase with a digit is told
  how to write a number. A hint is never applied.

### Handouts
- A block's line and its added line both end as the original did. If that had no ending, the added
  line has none, and the break between them is the ending of the line before, even a blank one, or LF
  if there's no line before.
- An added line doesn't repeat the invisible characters before its block. Those inside the block or
  at its end are part of what was typed, and are shown.
- A soft line break that only stops a handout is reported once nothing else stops the lesson. Each
  line that has one gets a message, which names its first.
