# Reviews

## 2027-01-08, of aa9c06e
One minor bug, which wastes time. No wrong answer, lost data or panic was found.

### Bugs
1. **An `--out` that can't be used is refused only after the whole move has been worked out.**
   - Input: README.md's size of catalog, with 100,000 subjects (a quarter with a second parent) and
     a million books with 1 to 4 tags. Run `tmp/main t.csv b.csv --max-depth 8 --max-tags 6 -o new`,
     and then run it again, as someone does who's trying another limit or a decision.
   - Right answer: exit 3 within seconds. `new` was full before the run began, so nothing in the
     input could change the answer. README.md warns of two late refusals, and this isn't one of them.
   - Seen: 113 s of silent work, and then `can't save the results in new: it already exists`, with
     exit 3. The work is thrown away. `-o nope/new`, in a folder that doesn't exist, took 113 s too.

### For the owner to decide
Each was seen, and all but the last are as NOTES.md says. `d: c|b` means that d is under c and b.
- **A misspelled limit column is ignored without a word.** With `c: a|b`, `--max-tags 3`, and a book
  on c that has 1 in a column called `Tag limit`, the saved row is `b1,c|b,1`: two tags, next to its
  limit of one. Should a name that's so near `tag_limit` be accepted, or refused?
- **`--separator "; "` is accepted with the id `rock;pop`,** and writes `rock;pop; jazz`. The ticket
  says that many loaders split at `;`. One that does, and trims the spaces, files the book under
  `rock` and `pop`. Plain `;` is refused for just that reason.
- **A freeze doesn't fix where a folded subject leads.** With `c: a|b` at depth 1 and a book on a,
  it's `c see a`. With that run's freeze.csv and the book on b instead, it's `c see b`, with no
  warning. So an approved cross-reference can change, and c's books would be retagged with it.
- **A loss can be put down to the tag limit when another tree would lose nothing.** With `b: a`,
  `c: b`, `d: c|b` and `e: d|c`, at depth 4 with one tag, a book on d loses c. Placing e under c
  saves it, within both limits. SPEC.md's "only when its tag limit or the depth limit forces it"
  holds only in the chosen tree.
- **A subject with no books can cost a book a route.** With `b: a`, `c: a|b` and `d: c`, at depth 3
  with one tag, a book on c loses b, so that the empty d isn't folded.
- **A place that could be obeyed can be refused.** With `a: b`, `b: a`, `c: b`, `d: a` and a book on
  d, at depth 2, `place,c,b` is refused as too deep. It would fit with b as the top.
- **The time depends on how tangled the thesaurus is,** and README.md gives just one figure. On
  30,000 subjects, 100,000 books took 14 s with 1.3 parents a subject, and 97 s with 1.8. With 20,000
  books, 100 mistaken links from broad subjects up to narrow ones took a run from 1.3 s to 64 s.

### What was tried
- 16,000 random catalogs of up to 12 subjects, with loops, strikes, places and awkward ids, against a
  separate checker. It checked the saved files and the summary's counts of books and tags, tried all
  the useful sets of tags, and looked for one change of parent or of a loop's top that would do
  better. Each that was accepted was run again from its freeze with other books, and with one of 14
  separators. The one difference looks deliberate: loops.csv can call a folded subject's link `kept`.
- Separators that look like options or escapes, or are quotes, control characters or not UTF-8.
- A byte-order mark, CR LF, blank lines, files cut in the middle of a row, pipes, links, the largest
  limits, and the program's own books.csv as input.
- Odd `--out` paths, two runs into one folder at once, and a kill while saving. Each left a whole
  folder or none.
- A million books, and their freeze. A chain of 100,000 subjects, a ring of 20,000, 25,000 separate
  loops, and a thesaurus that lists every ancestor as a parent.

## 2027-01-08, a second review, of ad88c42
The code is the same as above, so this looked where that review didn't. It found two bugs, both in how
options are handled, and no lost record or panic.

### Bugs
1. **Given two `--decisions` files, it ignores the first without a word.**
   - Input: the thesaurus `c: a|b`, and a book b1 on c. d1.csv has `strike,c,b`, and d2.csv has
     `place,c,a`. Run `tmp/main t.csv b.csv --max-depth 3 --max-tags 3 -o new --decisions d1.csv
     --decisions d2.csv`, as someone would who has two editors' files, or a freeze and newer decisions.
   - Right answer: obey both and save `b1,c`, or exit with 2 and save nothing. NOTES.md's rule 9 says
     that a run that succeeds obeys every decision. Letting the last option win is common, but neither
     `--help` nor README.md says so, and here it throws the editors' work away.
   - Seen: exit 0, and `b1,c|b`, so the book is under b by the struck link. The strike is missing from
     freeze.csv too. The only hint is `0 struck` in the summary. It's exit 0 even if the first file
     doesn't exist.
2. **An empty `--out` folder is refused if someone else owns it, and the reason given is misleading.**
   - Input: an empty folder that anyone may write to, as an administrator might set up for the results:
     `mkdir -m 777 new; chown 1234 new`. Then make any valid run with `-o new`.
   - Right answer: save the results there. `--help` and README.md ask for "a new or empty folder", and
     rule out only `.` and a link. Failing that, say that it's the folder's owner that is the trouble.
   - Seen: exit 3, and `can't save the results in new: it already exists`, just as for a full folder.
     The same run succeeds once the folder is the user's own.

### For the owner to decide
Each was seen, and none breaks a rule in README.md or NOTES.md.
- **A loop with a way out can keep the mistaken link, and fold a whole discipline.** Take
  `physics: science`, `biology: science`, `optics: physics` and `lasers: optics|technology`, with the
  mistake `science: lasers`, at depth 3 with 3 tags. Science is hung under lasers, the true link from
  lasers to optics is cut, and physics, optics and biology are folded. A biology book is retagged
  `science`, and its three lost routes are put down to the depth limit. With `place,science,` nothing
  is folded or lost. On 30,000 subjects that all fit at depth 8, one such link folded from 0 to 895 of
  them, and one on each of the 20 tops folded 17,137. Rule 7 demands this, but SPEC.md allows a loss
  only when a limit forces it. Should such a loop be allowed a top, or should the summary warn?
- **A higher depth limit can lose more routes.** With `a: g`, `b: a`, `c: a|b`, `d: b|a`, `e: c|b`,
  `f: a|d` and `g: c|b`, 2 tags, and books on `e` and `e|f|d`, depth 3 loses 2 routes and depth 4 loses
  3. Nothing is folded in either. It's the known gap in the search, and is rare: 2 catalogs in 6,000.
- **An empty `--out` folder that's shared with a group stops being shared.** It's replaced, as
  README.md says, and the new one has neither its group nor its setgid bit. `drwxrws--- staff` became
  `drwxrwx---` with the user's own group, which shuts the staff out of the results.
- **A file that isn't UTF-8 is refused with no line number.** One Latin-1 `é` in a title gives only
  `it isn't UTF-8 text`, which is little to go on among a million records.
- **A byte-order mark on the books file isn't kept in books.csv.** That may suit the loader, but Excel
  needs the mark to show accents, and it's also missing from the reports that are meant for it.

### What was tried
- 6,000 random catalogs of up to 8 subjects, each run again with one thing changed. With its own freeze
  and the same books, all seven files were the same. Reversing and doubling the books never changed the
  tree, and one more tag never lost more routes. Placing a subject where it already was never got
  refused, and did worse once. Placing another of a loop's subjects at the top did better 10 times,
  always by several changes at once, which NOTES.md allows.
- Ties between parents and between tags, by hand, against NOTES.md.
- Options that are repeated, empty, joined by `=`, or `-`. Odd numbers for the limits.
- A 600 MB books file with 500,000 records, one cell of 300 MB, and quotes, CRs, NULs and emoji in its
  other columns. Every other cell came back the same, in 7 s and 3 GB.
- Files joined end to end, swapped, empty, in UTF-16, or with semicolons or lone CRs. Line numbers
  after a cell of several lines. Ids that look like formulas, in the reports and through a freeze.
- Umasks, a 250-letter `--out`, a file size limit hit while saving, and closed standard streams.
- Times for 30,000 subjects and 20,000 books, which were about 1 s whatever the limits or the row order.
  With 8 to 15 tags a book it was 11 s, and with every top in a loop up to 13 s.
