# Notes

## Open questions
- **Is a loss "forced" in the chosen tree, or in every possible tree?** We say the chosen one. Books
  compete for parents, and there are too many trees to try. The search stops when no change of one
  subject's parent, or of one loop's top, would do better, so it misses what takes two changes at once.
  Take a chain a, b, c, d from the top down, with d also under b, and e under d and c. At depth 4, a
  book on d with one tag loses c, which moving both d and e would keep. Of 12,000 tiny, tangled catalogs
  with tight limits, 147 lost a route where another tree lost none and folded no more. Trying
  pairs of changes would find more of those, but not all, and would be much slower.
- **Should a subject with no books be folded to save a book's route?** We say no, as rule 6 does. Take
  a chain a, b, c, d, with c also under a, and no books on d. At depth 3, c stays under a so that d
  survives, and a book on c with one tag loses b. A loop's top likewise goes first by what it folds.
- **What can a subject gain?** SPEC.md asks for the results "gained or lost", and also forbids any
  book to appear under a new subject. So `gained` is counted, and is always 0. The report also gives
  the books that added tags kept under each subject, and those tagged with it directly, which can grow.
  It doesn't count the extra books that a reader finds by following a `see` to a broader subject.
- **Is a route through an accidental loop worth keeping?** SPEC.md lets only the two limits take a
  route away, so it's kept, by an added tag if need be. That can put a narrow subject on many broad
  books. To avoid it, mend the loop in the thesaurus and run again.
- **May a cataloger's tag be dropped?** We say yes, when the book is at its limit and a narrower tag
  still shows it under that subject. Otherwise it would lose a route that the limit doesn't force.

## Rules that must always hold
A book has a *route* from a subject if browsing that subject, with all that's below it, finds the book.

1. Every old subject leads to exactly one surviving subject.
2. The tree has no loops, gives a subject at most one parent, and is no deeper than the depth limit.
3. No book appears under a subject that it couldn't be reached from before.
4. No book has more tags than its limit.
5. A book loses a route from a surviving subject only if no tags within its limit could keep them all,
   and then none could keep that route as well as those it has.
6. A subject is folded away only if every way down to it from a top subject is over the depth limit.
7. A subject is a top only if it had nothing above it, or is the one top of a loop with no way out.
8. tree.csv, cross_references.csv and books.csv have just that tree and those tags, and every record.

## Other rules
- A book's own subjects keep their order and come before its added tags. A repeated tag counts once.
- A book that comes with more tags than its limit is cut to the limit, like any other.
- Between tags that would keep equally much, the one nearest the book's old tags wins.
- Between a loop's tops that would fold equally little, the one where the most books come into the
  loop wins, and then the first in the file. It only gives way to save routes, and not to save tags.
- A subject whose only broader subject is itself is a top.
- A subject starts under its shallowest parent: of several, the one with the most books, and then the
  first listed. It stays there unless another parent is better for its books, or is as good and is
  below the one that it has. A subject with no books never moves.
- A folded subject stays under that first parent too, so it leads to one of its nearest survivors.
- Ids are compared exactly, once the spaces around them are trimmed. Column names ignore case, but
  not spelling, so `tag limit` is just another column.
- Empty entries in a list of ids are skipped. A book may have no subjects, and a file may have no rows.
- Columns may share a name, unless it's one that the program reads.
- A file's broken CSV is reported before its other problems, and the thesaurus before the books.
