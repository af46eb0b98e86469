# Reviews

## 2027-01-08, of aa9c06e
One minor bug, which wastes time. No wrong answer, lost data or panic was found.

### Bugs
1. **An `--out` that can't be used is refused only after the whole move has been worked out.**
   - Input: README.md's size of catalog, with 100,000 subjects (a quarter with a second parent) and
     a million books with 1 to 4 tags. Run `tmp/main t.csv b.csv --max-depth 8 --max-tags 6 -o new`,
     and then run it again, as someone does who's trying another limit or a decision.
   - Right answer: exit 3 within seconds. `new` was full before the run began, so nothing in the
     input could change the answer. README.md warns of two late refusals, and this isn't one of them.
   - Seen: 113 s of silent work, and then `can't save the results in new: it already exists`, with
     exit 3. The work is thrown away. `-o nope/new`, in a folder that doesn't exist, took 113 s too.

### For the owner to decide
Each was seen, and all but the last are as NOTES.md says. `d: c|b` means that d is under c and b.
- **A misspelled limit column is ignored without a word.** With `c: a|b`, `--max-tags 3`, and a book
  on c that has 1 in a column called `Tag limit`, the saved row is `b1,c|b,1`: two tags, next to its
  limit of one. Should a name that's so near `tag_limit` be accepted, or refused?
- **`--separator "; "` is accepted with the id `rock;pop`,** and writes `rock;pop; jazz`. The ticket
  says that many loaders split at `;`. One that does, and trims the spaces, files the book under
  `rock` and `pop`. Plain `;` is refused for just that reason.
- **A freeze doesn't fix where a folded subject leads.** With `c: a|b` at depth 1 and a book on a,
  it's `c see a`. With that run's freeze.csv and the book on b instead, it's `c see b`, with no
  warning. So an approved cross-reference can change, and c's books would be retagged with it.
- **A loss can be put down to the tag limit when another tree would lose nothing.** With `b: a`,
  `c: b`, `d: c|b` and `e: d|c`, at depth 4 with one tag, a book on d loses c. Placing e under c
  saves it, within both limits. SPEC.md's "only when its tag limit or the depth limit forces it"
  holds only in the chosen tree.
- **A subject with no books can cost a book a route.** With `b: a`, `c: a|b` and `d: c`, at depth 3
  with one tag, a book on c loses b, so that the empty d isn't folded.
- **A place that could be obeyed can be refused.** With `a: b`, `b: a`, `c: b`, `d: a` and a book on
  d, at depth 2, `place,c,b` is refused as too deep. It would fit with b as the top.
- **The time depends on how tangled the thesaurus is,** and README.md gives just one figure. On
  30,000 subjects, 100,000 books took 14 s with 1.3 parents a subject, and 97 s with 1.8. With 20,000
  books, 100 mistaken links from broad subjects up to narrow ones took a run from 1.3 s to 64 s.

### What was tried
- 16,000 random catalogs of up to 12 subjects, with loops, strikes, places and awkward ids, against a
  separate checker. It checked the saved files and the summary's counts of books and tags, tried all
  the useful sets of tags, and looked for one change of parent or of a loop's top that would do
  better. Each that was accepted was run again from its freeze with other books, and with one of 14
  separators. The one difference looks deliberate: loops.csv can call a folded subject's link `kept`.
- Separators that look like options or escapes, or are quotes, control characters or not UTF-8.
- A byte-order mark, CR LF, blank lines, files cut in the middle of a row, pipes, links, the largest
  limits, and the program's own books.csv as input.
- Odd `--out` paths, two runs into one folder at once, and a kill while saving. Each left a whole
  folder or none.
- A million books, and their freeze. A chain of 100,000 subjects, a ring of 20,000, 25,000 separate
  loops, and a thesaurus that lists every ancestor as a parent.
