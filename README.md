# subject-tree

Moves a subject thesaurus whose terms have several parents into a strict tree of limited depth. It
breaks loops, chooses each subject's parent, folds deep subjects upward, and adds tags to books so
that browsing still finds them.

    stet build
    tmp/main example/thesaurus.csv example/books.csv --max-depth 3 --max-tags 3 --out tmp/new

```
Subjects: 8 in the tree, 1 folded
Loops broken: 1
Books: 6 in all, 3 with added tags, 3 with lost routes
Tags added: 4
Routes: 30 before, 26 after
  gained: 0
  kept by added tags: 8
  lost to the depth limit: 2
  lost to tag limits: 2
```

A book has a *route* from a subject if browsing that subject, with all that's below it, finds the
book. A top subject has depth 1. A million books under 100,000 subjects take about 35 s and 600 MB.

## Input
Both files are UTF-8 CSV with a header row, and have `|` between the ids in a cell.

| File | Columns | Its other columns are |
|-|-|-|
| The thesaurus | `id`, `broader` (its parents' ids), and perhaps `name` | ignored |
| The books | `id`, `subjects`, and perhaps `tag_limit`, which replaces `--max-tags` where it isn't blank | copied unchanged |

## Output
`--out` names a new or empty folder, inside one that exists. It gets all of these files, or none.

| File | What it holds |
|-|-|
| tree.csv | Each surviving subject with its parent and depth, in outline order |
| cross_references.csv | A `see` from each folded subject to its survivor, and a `see also` from a subject to each surviving narrower one that went elsewhere |
| books.csv | The records, with their new subjects |
| browsing.csv | For each old subject, the books found `before` and `after`, those `gained` and `lost`, the limit that they were `lost_to`, those `kept_by_added_tags`, and those tagged with it directly |
| lost_routes.csv | Each route that a book lost, and the limit that forced it |
| loops.csv | Each link that was part of a loop, and whether it was cut |

The last three are for spreadsheets, so a cell that could run as a formula gets a `'` before it.
Read loops.csv first. Routes through a loop are kept like any others, which can add odd tags.

It exits with 1 if an input is invalid, and lists the problems by line. It exits with 2 for a bad
option or a file that can't be read as text, and with 3 if the results can't be saved.

## How it decides
1. **Loops.** A loop that leads up to another subject hangs from there. One that leads nowhere gets
   a top: whichever of its subjects would have the fewest routes folded away.
2. **Folding.** A subject is folded only if its shortest way down from a top is too long.
3. **Parents.** Subjects move between their old parents, without folding any more, until no one move
   is better for the books. What counts first is how many books would lose routes, then by how many
   tags they'd be over their limits, then how many books need added tags, and then how many tags.
4. **Tags.** A book gets the fewest added tags that keep all its routes. To make room, it gives up an
   old tag that a narrower one implies. If they still don't fit, it stays under as many of its own
   subjects as it can, and then keeps as many routes as it can.

## What's proved
These hold for the tree and the tags that are worked out, for every thesaurus and set of books:
- Every old subject leads to exactly one surviving subject, which is within the depth limit.
- No book appears under a subject that it couldn't be reached from before.
- No book has more tags than its limit, or a tag for a folded subject.
- A book keeps every route from a surviving subject, unless no tags within its limit could do that
  in the chosen tree without putting it under a new subject.

**Checked on every run,** before anything is written: the tree has no loops, and each parent was one
of that subject's old parents. The proofs rest on these two checks. That they always pass is tested.

**Only tested:** that a subject is folded only when the depth limit forces it, and that the choices
of tops, of parents and of tags for a full book are as good as described above. Those are compared
with a slow model on thousands of small catalogs. Reading and writing the files, the
cross-references, the reports, and saving through a crash or a failing disk are only tested too.
