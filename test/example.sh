#!/bin/sh
# Runs the README's example through the built program.
set -eu

example=$(dirname "$0")/../example
run() { "$PROGRAM" "$example/thesaurus.csv" "$example/books.csv" --max-depth 3 --max-tags 3 "$@"; }

run --out new > summary
grep -qx '  check the loop at "rhythm": 1 folded in or below it' summary
grep -qx 'Routes: 30 before, 26 after' summary
diff - new/books.csv <<'END'
id,title,subjects,tag_limit
b1,Songs on the Ward,music-therapy|music|therapy,
b2,Drumming Together,drum-circles|rhythm|therapy,
b3,"Listening, Healing",music-therapy|music,2
b4,A History of Harmony,music|arts,
b5,Keeping Time,rhythm,
b6,The Talking Cure,therapy|psychology,
END

# A second run doesn't replace the first one's results.
code=0
run --out new 2> errors || code=$?
test "$code" = 3
grep -q 'already exists' errors

# A separator that isn't UTF-8 can't go in books.csv.
code=0
run --out other --separator "$(printf '\247')" 2> errors || code=$?
test "$code" = 2
grep -q -e '--separator' errors
test ! -e other
