# Notes

## Rules that must always hold
A book has a *route* from a subject if browsing that subject, with all that's below it, finds the book.
Rules 1 to 8 are about the thesaurus without its struck links. In 6 and 7, a placed subject has only
the link that it was given. No decision excuses a loop, a broken limit or a book under a new subject.

1. Every old subject leads to exactly one surviving subject.
2. The tree has no loops, gives a subject at most one parent, and is no deeper than the depth limit.
3. No book appears under a subject that it couldn't be reached from before.
4. No book has more tags than its limit, however its `tag_limit` column is spaced or capitalized.
5. A book loses a route from a surviving subject only if no tags within its limit could keep them all,
   and then none could keep that route as well as those it has.
6. A subject is folded away only if every way down to it from a top subject is over the depth limit.
7. A subject is a top only if it had nothing above it, or is the one top of a loop with no way out.
8. tree.csv, cross_references.csv and books.csv have just that tree and those tags, and every record.
   Splitting a `subjects` cell at the run's separator gives just that book's tags. If that's one `;`
   or `,` with spaces around it, so does splitting at the mark and trimming. No id is ever escaped.
9. A run that succeeds obeys every decision it was given. Each placed subject is in tree.csv with just
   that parent, and no book appears under a subject that it reached only through struck links.
10. Given a run's freeze.csv, the same thesaurus and depth limit give the same tree.csv, whatever the
    books and tag limits.
11. The separator has no bearing on the tree, or on a book's tags and their order. It changes only the
    `subjects` cells of books.csv, and `|` gives the same files and summary as no `--separator`.
12. A refused run leaves `--out` and the folder around it as they were.

## Other rules
**Input**
- Ids are compared exactly, once the spaces around them are trimmed. In a list of ids, an empty entry
  is skipped and a repeat counts once. A book may have no subjects, and a file may have no rows.
- Columns may share a name, unless it's one that the program reads. In the name of the `tag_limit`
  column, any white space counts as a space, even a no-break space or a line break, and only `-`
  counts as a hyphen.
- A file's broken CSV is reported before its other problems, the thesaurus before the books, and the
  books before the decisions. An unusable `--out` comes next, and then a too-deep place or a split id.
- Every row with a mistake of its own is listed, even a repeated one. A place that's in a circle, or
  is too deep, is listed once, at its first line.
- A decision's `broader` is one id, and not a list. A subject can't be placed under itself, even if it
  lists itself. It may be placed under a parent whose link to it is struck, if that parent is still
  above it another way, and loops.csv still marks the link `struck`.

**The tree**
- A subject whose only broader subject is itself is a top.
- Between a loop's tops that would fold equally little, the one where the most books come into the
  loop wins, and then the first in the file. A placed subject's old link counts for the routes that
  would be folded, but not as a way into the loop.
- A loop's top isn't chosen to save tags, or to save a placed subject. So a place is refused as too
  deep even if another top would have saved it. Placing that top settles it.
- A subject starts under its shallowest parent: of several, the one with the most books, and then the
  first listed. It stays there unless another parent is better for its books, or is as good and is
  below the one that it has. A subject that has no books never moves. Nor does a folded one, so it
  leads to one of its nearest survivors.

**The books**
- A book's own subjects keep their order, and come before its added tags. Between tags that would keep
  equally much, the one nearest its old tags wins.
- A book that comes with more tags than its limit is cut to the limit, like any other.

**The summary's warnings**
- Places don't change what a loop is, or what's below it, so a loop that's been placed under a parent
  is still listed. Equal counts go in the thesaurus's order.
- A control character in an id is shown as U+FFFD, so that the warning stays on one line.

**The separator**
- It's judged by the cells that would be saved, so an id that's folded or is on no book does no harm.
  A loader is taken to split from the left, so `::` is refused where `a:` comes before another id.
- The argument after `--separator` is its TEXT even if it starts with a dash, and has to be UTF-8. Only
  plain spaces count as the spaces around a `;` or `,`. With a tab, it's another separator.
