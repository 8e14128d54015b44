# Reviews

## 2027-01-08, at 47e3c8e
One bug was found. All of this was tried on the built program:
- About 4,000 random glossaries and lessons, against a model written for this review. They had
  labels, gaps, shared phrases, swapped slots, combining marks, invisible characters and mixed line
  endings. Translations, handouts, round trips, refused lines and the check's rows all agreed.
- Odd titles, and glossaries that were empty, doubled, cut short or in UTF-16. Names and strings that
  look like comments or brackets, control characters, soft line breaks and bad indentation.
- Links, pipes, a full disk, and a handout of a handout, piped through all three wordings.
- Nesting of 1,000 and 1,001, a handout of 500,000 lines, 100,000 rows that share a phrase, 5,000
  slots, and a line of 5 MB. None crashed or took over 3 s.

### Bug: an invisible character in a title hides its column, and a phrase is then guessed at
The last title here looks like `roman:plain`, but has a zero-width space (U+200B) before its colon,
as pasted text may. The Cree is a placeholder.

    $ printf 'english,roman,syllabics,roman\342\200\213:plain\nstop,nakî,ᓇᑮ,naki\npause,naki,ᓇᑭ,\n' > g.csv
    $ tmp/main check g.csv
    $ echo naki | tmp/main translate g.csv --from roman --to english
    pause

**The right answer:** in the sheet that the teachers see, `naki` is both `stop` and `pause`. By rules
5 and 6 in NOTES.md, the check should list it and the lesson should be refused, as happens without
the U+200B. Refusing the glossary would also do, as happens when a main column's title has one. The
ticket for labels has a wording "recognized as a title is today", but for a main title that never
gives a wrong answer in silence.

**What it did:** both commands exit with 0 and warn of nothing. The whole column is ignored, so a
learner's `stop` becomes `pause`. The same happens with U+200B or U+FEFF before `roman`, or a soft
hyphen inside it. A U+200B in the label does no harm.

### For the owner to decide
These were seen too. They follow the rules as written, but could hurt a user.
1. **Spellings that look alike pass the check.** If one row has `ᐘ` and another has `ᐊᐧ`, or `ᕽ` and
   `ᕁ`, the learner's keyboard decides which block is read, with no warning. NOTES.md intends this.
2. **A notes column titled `Roman: notes` is a spelling.** If the `roman` cell for `jump` is empty and
   that column says `ask an elder`, the check passes, and `jump` is translated as `ask an elder`.
3. **Damage that leaves valid CSV goes unnoticed.** If two rows that were typed in a text editor each
   have a ditto mark, `"`, as their note, the second row becomes part of the first's note. A phrase
   that they share is then read as the first's. And a file that's cut off in its last cell, at
   `mâci`, translates `start` as `mâci`.
4. **`--show-original` refuses a soft line break in a name or a string,** though the lesson is
   translated without the option. This is the open question in NOTES.md.
5. **A number with an invisible character is refused, with a hint to do what seems done already.**
   `move (10) steps`, with U+200B before the 1, gets what looks like `no english phrase matches "10".
   A number goes in parentheses, with only digits…`. The same character among the words is ignored.
6. **A glossary whose lines end in CR alone is refused,** with `a CR isn't followed by an LF`, though
   a lesson's may. The message doesn't tell a teacher how to mend it.
