# Notes

## Open questions about the spec
- **The spec gives no file formats.** The glossary is a CSV file, since teachers can keep that in a
  spreadsheet. A lesson has a block on each line, and every argument is in brackets or quotes, so a
  learner's name can never be mistaken for a word of the glossary.
- **No glossary came with the spec.** The program has no Cree of its own. The Cree in the samples
  and tests is a placeholder that no speaker has reviewed.
- **Which spellings count as the same?** Only those that differ in spacing, or in how Unicode encodes
  the same letter. So `â`, `ā`, `a` and `Â` are four letters, and `ᐘ` isn't `ᐊ` with a separate dot.
  Treating any of those as one is a decision about the language, and is left to the teachers.
- **Is a partly translated lesson of use?** We took it that it isn't, since it couldn't be
  translated back. A lesson is translated whole or not at all.

## Rules that must always hold
1. Translating a lesson there and back gives me the same blocks, nested in the same way.
2. Every argument lands in the slot with the same name, wherever the other wording puts that slot.
3. Every phrase in a translation is one that the teachers wrote for that block. If they wrote none,
   I'm told so, and get no translation.
4. My names, strings, numbers and comments keep their exact characters.
5. A phrase that could be read in two ways is never guessed at, and never written into my lesson.
6. Checking a glossary lists every missing translation and every phrase that could be read in two
   ways, and nothing else.
