# Reviews

## 2027-01-08, at 47e3c8e
One bug was found. All of this was tried on the built program:
- About 4,000 random glossaries and lessons, against a model written for this review. They had
  labels, gaps, shared phrases, swapped slots, combining marks, invisible characters and mixed line
  endings. Translations, handouts, round trips, refused lines and the check's rows all agreed.
- Odd titles, and glossaries that were empty, doubled, cut short or in UTF-16. Names and strings that
  look like comments or brackets, control characters, soft line breaks and bad indentation.
- Links, pipes, a full disk, and a handout of a handout, piped through all three wordings.
- Nesting of 1,000 and 1,001, a handout of 500,000 lines, 100,000 rows that share a phrase, 5,000
  slots, and a line of 5 MB. None crashed or took over 3 s.

### Bug: an invisible character in a title hides its column, and a phrase is then guessed at
The last title here looks like `roman:plain`, but has a zero-width space (U+200B) before its colon,
as pasted text may. The Cree is a placeholder.

    $ printf 'english,roman,syllabics,roman\342\200\213:plain\nstop,nakî,ᓇᑮ,naki\npause,naki,ᓇᑭ,\n' > g.csv
    $ tmp/main check g.csv
    $ echo naki | tmp/main translate g.csv --from roman --to english
    pause

**The right answer:** in the sheet that the teachers see, `naki` is both `stop` and `pause`. By rules
5 and 6 in NOTES.md, the check should list it and the lesson should be refused, as happens without
the U+200B. Refusing the glossary would also do, as happens when a main column's title has one. The
ticket for labels has a wording "recognized as a title is today", but for a main title that never
gives a wrong answer in silence.

**What it did:** both commands exit with 0 and warn of nothing. The whole column is ignored, so a
learner's `stop` becomes `pause`. The same happens with U+200B or U+FEFF before `roman`, or a soft
hyphen inside it. A U+200B in the label does no harm.

### For the owner to decide
These were seen too. They follow the rules as written, but could hurt a user.
1. **Spellings that look alike pass the check.** If one row has `ᐘ` and another has `ᐊᐧ`, or `ᕽ` and
   `ᕁ`, the learner's keyboard decides which block is read, with no warning. NOTES.md intends this.
2. **A notes column titled `Roman: notes` is a spelling.** If the `roman` cell for `jump` is empty and
   that column says `ask an elder`, the check passes, and `jump` is translated as `ask an elder`.
3. **Damage that leaves valid CSV goes unnoticed.** If two rows that were typed in a text editor each
   have a ditto mark, `"`, as their note, the second row becomes part of the first's note. A phrase
   that they share is then read as the first's. And a file that's cut off in its last cell, at
   `mâci`, translates `start` as `mâci`.
4. **`--show-original` refuses a soft line break in a name or a string,** though the lesson is
   translated without the option. This is the open question in NOTES.md.
5. **A number with an invisible character is refused, with a hint to do what seems done already.**
   `move (10) steps`, with U+200B before the 1, gets what looks like `no english phrase matches "10".
   A number goes in parentheses, with only digits…`. The same character among the words is ignored.
6. **A glossary whose lines end in CR alone is refused,** with `a CR isn't followed by an LF`, though
   a lesson's may. The message doesn't tell a teacher how to mend it.

## 2027-01-08, a second review, at cfaff88
One small bug was found, in a hint. No code has changed since the review above, and its bug is still
there. This review looked where that one didn't:
- Every Unicode character at the start, middle and end of a phrase and beside a slot. Each that the
  glossary accepted went through all three wordings and came back the same, in names and comments too.
  Each of 13,231 characters that can be decomposed matched its decomposed form.
- 20,000 glossaries and lessons with random damage, on both the ordinary and the release build. The
  two agreed and never crashed. Every translation and handout could be translated back, and
  `--show-original` never changed a refusal.
- Hints, with many accents and hyphens. Sheets with semicolons, tabs, blank lines at the top, 16,384
  columns or a million rows. Odd options and file names, a terminal, closed streams, non-blocking
  pipes and a limit on file size. Glossaries and handouts that were joined end to end.
- A string of 5 MB nested 1,000 deep, 5,000 levels of indentation, 400,000 accents on one letter, and
  300,000 lines that each need a hint. None crashed or took over 2 s.

### Bug: the syllabics hyphen isn't counted as a hyphen, so a learner gets no hint
`᐀` is U+1400, CANADIAN SYLLABICS HYPHEN. The Cree is a placeholder.

    $ printf 'english,roman,syllabics\nstop,kâ-nakît,ᑳ᐀ᓇᑮᐟ\n' > g.csv
    $ echo ᑳᓇᑮᐟ | tmp/main translate g.csv --from syllabics --to english
    standard input:1: no syllabics phrase matches "ᑳᓇᑮᐟ"

**The right answer:** the message should go on, `. Did you mean the syllabics phrase "ᑳ᐀ᓇᑮᐟ"?`.
NOTES.md says that an unknown phrase gets a hint "if it matches one apart from accents, case, spaces
and hyphens", and this is the hyphen of one of the program's own scripts. With `-` or U+2010 in that
cell, the hint is given.

**What it did:** it rightly refused the lesson, but gave no hint. Nor is there one if the learner types
`-` or a space for the glossary's `᐀`, or `᐀` for the glossary's `-`. No translation is wrong.

### For the owner to decide
None of these is counted as a bug. The first four give exit code 0 and no warning.
1. **A mark for "not done yet" is taken for a translation.** If the syllabics cell for `jump` has `?`,
   `—`, `TODO`, or a spreadsheet's own `#N/A` or `#NAME?`, the check passes and `jump` is translated as
   that. The check only notices once two rows of a wording have the same mark.
2. **Two glossaries that are joined can swap their wordings.** Add the rows `english,syllabics,roman`
   and `stop,ᓇᑮ,nakî` to a glossary that starts `english,roman,syllabics`. The second row of titles is
   taken for a block, the check passes, and `--to roman` writes `stop` as `ᓇᑮ`.
3. **Joining handouts can hide a block.** If a lesson has no final line ending, its handout ends in a
   comment that has none, as the ticket asks. Print the handouts of `start` and `move (1) steps` into
   one file, and its second line is `// start(1) tahkoskê`. Translating that file leaves the move in
   Roman. Without `--show-original`, the joined file is refused.
4. **A name that isn't closed can swallow a block.** `set [x to (1)`, U+000B, `set [y] to (2)` looks
   like two lines, but becomes one block, `(2) astâ [x to (1)`, U+000B, `set [y]`. That's allowed, since
   a name may have a soft line break, but it's the harm that rule 7 is about.
5. **A stray space before the first block is blamed on the other lines.** For ` start`, `start`,
   `start`, lines 2 and 3 get `the indentation doesn't line up with any block above`, and line 1, which
   is the one to mend, gets nothing.
6. **Curly quotes get no hint.** A word processor makes `say “hi” (2) times`, which gets only
   `no english phrase matches "say “hi” {} times"`.
7. **NOTES.md gives the wrong order for hints.** It says "the first row that has one", but the `--from`
   wording is tried first, and then the others in turn. With the rows `mina,a,b` and `c,mîna,d`, `mina`
   in a Roman or syllabics lesson gets row 3's `mîna`, not row 2's English `mina`. Trying the `--from`
   wording first seems right, so it may be the note that should change.
