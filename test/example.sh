#!/bin/sh
# Runs the README's example through the built program.
set -eu

example=$(dirname "$0")/../example
run() { "$PROGRAM" "$example/thesaurus.csv" "$example/books.csv" --max-depth 3 --max-tags 3 "$@"; }

run --out new > summary
diff - summary <<'END'
Subjects: 8 in the tree, 1 folded
Loops broken: 1
  check the loop at "rhythm": 1 folded in or below it
Books: 6 in all, 3 with added tags, 3 with lost routes
Tags added: 4
Routes: 30 before, 26 after
  gained: 0
  kept by added tags: 8
  lost to the depth limit: 2
  lost to tag limits: 2
END
diff - new/tree.csv <<'END'
id,name,parent,depth
arts,Arts,,1
music,Music,arts,2
rhythm,Rhythm,music,3
medicine,Medicine,,1
therapy,Therapy,medicine,2
psychology,Psychology,,1
music-therapy,Music therapy,psychology,2
drum-circles,Drum circles,music-therapy,3
END
diff - new/books.csv <<'END'
id,title,subjects,tag_limit
b1,Songs on the Ward,music-therapy|music|therapy,
b2,Drumming Together,drum-circles|rhythm|therapy,
b3,"Listening, Healing",music-therapy|music,2
b4,A History of Harmony,music|arts,
b5,Keeping Time,rhythm,
b6,The Talking Cure,therapy|psychology,
END

# A second run doesn't replace the first one's results.
code=0
run --out new 2> errors || code=$?
test "$code" = 3
grep -q 'already exists' errors

# A separator that isn't UTF-8 can't go in books.csv.
code=0
run --out other --separator "$(printf '\247')" 2> errors || code=$?
test "$code" = 2
grep -q -e '--separator' errors
test ! -e other
