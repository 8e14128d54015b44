#!/bin/sh
# Runs the built program, $PROGRAM, on input far larger and deeper than a class would write.
set -eu
. "$(dirname "$0")/helpers.sh"

there_and_back() {
  "$PROGRAM" translate glossary.csv "$1" --from english --to syllabics > there
  "$PROGRAM" translate glossary.csv there --from syllabics --to english > back
  cmp "$1" back

  # Each line of these lessons has a block, so every second line of a handout is an added one.
  "$PROGRAM" translate glossary.csv "$1" --from english --to syllabics --show-original > handout
  sed 's| // do$||; s|^ *|&// |' "$1" | paste -d '\n' there - > expected
  awk 1 handout | cmp expected -  # Like paste, awk ends the last line.
}

# 10,000 blocks, and a lesson of 100,000 lines that uses them all.
awk 'BEGIN {
  print "english,roman,syllabics"
  for (i = 0; i < 10000; i++)
    printf "do%d {a} to {b},{b} itôta%d {a},{b} ᐃᑑᑕ%d {a}\n", i, i, i
}' > glossary.csv
awk 'BEGIN {
  for (i = 0; i < 100000; i++)
    printf "%s", substr("          ", 1, i % 10) "do" i % 10000 " [ᐚᐳᐢ] to (do7 (" i ") to \"â\") // do\n"
}' > long
"$PROGRAM" check glossary.csv
there_and_back long
test "$(tail -n 1 there)" = '         ("â" ᐃᑑᑕ7 (99999)) ᐃᑑᑕ9999 [ᐚᐳᐢ] // do'

# Every line is refused in the wrong wording, and each is reported.
expect_exit 1 "$PROGRAM" translate glossary.csv long --from roman --to english
test "$(grep -c 'Did you mean the english phrase' err)" = 100000

# The check prints every gap, in order, and names every block that shares a phrase.
awk 'BEGIN { print "english,roman,syllabics"; for (i = 0; i < 10000; i++) print "do" i ",itôta," }' > gaps.csv
expect_exit 1 "$PROGRAM" check gaps.csv
mv out gaps
test "$(wc -l < gaps)" -eq 10001
test "$(grep 'no syllabics phrase' gaps | cut -d : -f 2)" = "$(seq 2 10001)"
test "$(grep 'could mean' gaps | grep -o 'row [0-9]*' | cut -d ' ' -f 2)" = "$(seq 2 10001)"

# Titles are found however far down they are, and error values in any number of rows.
cat glossary.csv gaps.csv > joined.csv
expect_exit 2 "$PROGRAM" check joined.csv
test "$(cat err)" = 'joined.csv:10002: this row names the columns again. Only the first row may have titles.'

sed 's|,$|,#N/A|' gaps.csv > errors.csv
expect_exit 1 "$PROGRAM" check errors.csv
sed 's|^errors|gaps|' out | cmp gaps -

# A name may have a million [ and then a million soft line breaks, but not the other way round.
long_name() {
  awk -v first="$1" -v second="$2" 'BEGIN {
    printf "do1 ["
    for (i = 0; i < 2000000; i++) printf "%s", i < 1000000 ? first : second
    print "] to ()"
  }'
}

long_name '[' '\013' > closed
"$PROGRAM" translate glossary.csv closed --from english --to english | cmp closed -
long_name '\013' '[' > unclosed
expect_exit 1 "$PROGRAM" translate glossary.csv unclosed --from english --to roman
expect_text err 'unclosed:1: this line has a soft line break'

# A number has no limit.
awk 'BEGIN { printf "do1 (-1"; for (i = 0; i < 1000000; i++) printf ",000"; print ".25) to ()" }' > number
there_and_back number

# Indentation has no limit.
awk 'BEGIN { for (i = 0; i < 3000; i++) { print indent "do1 () to ()"; indent = indent " " } }' > stairs
there_and_back stairs

# The deepest parentheses that are allowed fit on the stack, and deeper ones are refused.
nested() {
  awk -v depth="$1" 'BEGIN {
    for (i = 1; i < depth; i++) printf "do1 [a] to ("
    printf "do2 (1) to (2)"
    for (i = 1; i < depth; i++) printf ")"
  }'
}

nested 1000 > deep
there_and_back deep

nested 100000 > too_deep
expect_exit 1 "$PROGRAM" translate glossary.csv too_deep --from english --to roman
expect_text err 'nested too deeply'

# There may be any number of labelled columns. The second row repeats one phrase in all of them.
awk 'BEGIN {
  printf "english,roman,syllabics"
  for (i = 0; i < 20000; i++) printf ",roman:school %d", i
  printf "\ndo {a} to {b},,{b} ᐃᑑᑕ {a}"
  for (i = 0; i < 20000; i++) printf i % 2 ? ",{b} itôta%d {a}" : ",{a} itôta%d {b}", i
  printf "\nstop,,ᓇᑮ"
  for (i = 0; i < 20000; i++) printf ",nakî"
}' > wide.csv
awk 'BEGIN { for (i = 0; i < 20000; i++) print i % 2 ? "[b] itôta" i " [a]" : "[a] itôta" i " [b]" }' > mixed
"$PROGRAM" check wide.csv
"$PROGRAM" translate wide.csv mixed --from roman --to 'roman:school 19999' > respelled
test "$(grep -cxF '[b] itôta19999 [a]' respelled)" = 20000
