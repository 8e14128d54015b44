#!/bin/sh
# Tests the output and exit codes of the built program, $PROGRAM. It runs in an empty folder.
set -eu
. "$(dirname "$0")/helpers.sh"

cat > glossary.csv <<'END'
english,roman,syllabics
say {message} {count} times,{count}-wâw {message} itwê,{count}ᐚᐤ {message} ᐃᑘ
END
printf 'say "tânisi" [ᓀᐅ] times // say\r\n' > english
printf '[ᓀᐅ]ᐚᐤ "tânisi" ᐃᑘ // say\r\n' > syllabics

expect_exit 0 "$PROGRAM" translate glossary.csv english --from english --to syllabics
cmp syllabics out
expect_exit 0 "$PROGRAM" translate glossary.csv --from syllabics --to english < syllabics
cmp english out

expect_exit 1 "$PROGRAM" translate glossary.csv english --from roman --to english
expect_text err 'english:1: no roman phrase matches'
test ! -s out

expect_exit 2 "$PROGRAM" translate glossary.csv missing --from roman --to english
expect_text err 'no such file or folder'

if [ -e /dev/full ]; then
  expect_exit 3 sh -c '"$PROGRAM" translate glossary.csv english --from english --to roman > /dev/full'
  expect_text err 'the output is incomplete'
fi

expect_exit 0 "$PROGRAM" --help
expect_text out usage
