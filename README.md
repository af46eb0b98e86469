# subject-tree

Moves a subject thesaurus whose terms have several parents into a strict tree of limited depth. It
breaks loops, chooses each subject's parent, folds deep subjects upward, and adds tags to books so
that browsing still finds them. Editors can overrule it, and freeze a tree that they've approved.

    stet build
    tmp/main example/thesaurus.csv example/books.csv --max-depth 3 --max-tags 3 --out tmp/new

```
Subjects: 8 in the tree, 1 folded
Loops broken: 1
  check the loop at "rhythm": 1 folded in or below it
Books: 6 in all, 3 with added tags, 3 with lost routes
Tags added: 4
Routes: 30 before, 26 after
  gained: 0
  kept by added tags: 8
  lost to the depth limit: 2
  lost to tag limits: 2
```

A book has a *route* from a subject if browsing that subject, with all that's below it, finds the
book. A top subject has depth 1. A million books under 100,000 subjects take about 2 min and 600 MB.

## Input
The files are UTF-8 CSV with a header row, and have `|` between the ids in a cell.

| File | Columns | Its other columns are |
|-|-|-|
| The thesaurus | `id`, `broader` (its parents' ids), and perhaps `name` | ignored |
| The books | `id`, `subjects`, and perhaps `tag_limit`, which replaces `--max-tags` where it isn't blank | copied unchanged |
| `--decisions FILE`, which is optional | `action`, `id` and `broader` | ignored |

Column names ignore case, and the spaces around them. `tag_limit` also ignores spaces, hyphens and
underscores anywhere, so it may be `Tag limit` or `TagLimit`, and two such columns are invalid. Any
other spelling, such as `tag limits` or `max_tags`, is just another column. books.csv keeps the
header as it was written.

## Decisions
```
action,id,broader
strike,rhythm,meter
place,drum-circles,music
place,therapy,
```

- **`strike`** says that the link from `id` up to `broader` is a mistake. The tree, cross-references
  and books come out as if the thesaurus never had it.
- **`place`** makes `broader` the parent of `id`, or makes `id` a top if it's blank. The parent may be
  any other subject that's above it once all strikes are made, so a deep subject can be saved from
  folding. Tops and folding go by that link alone. Its unstruck old links still give routes and
  `see also` rows.

Actions ignore case, row order doesn't matter, and a repeated decision counts once. These are refused:
1. An unknown action or id, a strike of a link that isn't there, a place under a subject that isn't
   above, or a second, different place for one subject.
2. Failing those, each place that's in a circle of places.
3. Failing that, each placed subject that would be over the depth limit. This is only known once the
   move has been worked out, so it takes nearly as long as a whole run.

The reports still compare with the thesaurus as given. With the option, the summary also counts the
decisions, and the routes lost to struck links.

To keep a tree that's been approved, pass its run's freeze.csv as `--decisions`. The same thesaurus
and depth limit then give the same tree.csv, whatever the books and tag limits.

## Output
`--out` names a new or empty folder, inside one that exists. It gets all of these files, or none.
An empty one is replaced, so it can't be `.` or a link. A full folder, a file, a link or a missing
parent is refused once the inputs have been found valid, before the move is worked out. Other trouble,
such as a full disk, a parent that you can't write to or an empty folder that's someone else's, only
shows when the results are saved.

| File | What it holds |
|-|-|
| tree.csv | Each surviving subject with its parent and depth, in outline order |
| cross_references.csv | A `see` from each folded subject to its survivor, and a `see also` from a subject to each of its old children that survives but is no longer below it. A survivor takes over the `see also` rows of the subjects folded into it |
| books.csv | The records, with their new subjects |
| freeze.csv | The run's strikes, and then a `place` for each row of tree.csv |
| browsing.csv | For each old subject, the books found `before` and `after`, those `gained` and `lost`, what they were `lost_to` (such as `struck link\|tag limit`), those `kept_by_added_tags`, and those tagged with it directly |
| lost_routes.csv | Each route that a book lost, and whether to a `struck link`, the `depth limit` or the `tag limit` |
| loops.csv | Each link that was part of a loop, and whether it was `kept`, `cut` or `struck` |

The last three are for spreadsheets, so a cell that could run as a formula gets a `'` before it.
Read loops.csv first. Routes through a loop are kept like any others, which can add odd tags.
Striking the mistaken link stops that.

`--separator TEXT` puts TEXT between a book's ids in the `subjects` cells of books.csv, in place of
`|`. It's used just as it's given, so `--separator "; "` writes `jazz; dance`, and `--separator ","`
gets the cell quoted. Nothing else changes, and the input is still read with `|`. It's a bad option if:
- It's empty, or has a line feed or a carriage return in it.
- The catalog would split one of a book's new ids, as `;` would split `rock;pop`. Each such book is
  listed by its line. Nothing is escaped, so choose another separator, or change the id. This is only
  known once the move has been worked out, so it takes nearly as long as a whole run.

Many loaders split at `;` or `,` and trim. So one of those with spaces before or after it, such as
`"; "`, is refused whenever the bare mark would be. Any other separator is only checked as a whole:
`" / "` is accepted with the id `AC/DC`, which a loader that splits at `/` would misread.

It exits with 1 if an input is invalid, and lists the problems by line. It exits with 2 for a bad
option or a file that can't be read as text, and with 3 if the results can't be saved. If only the
summary can't be printed, the results are saved, and it exits with 101, or 141 for a closed pipe.
Giving an option twice is a bad option, even with the same value, so put all decisions in one file.

## How it decides
1. **Loops.** A loop that leads up to another subject hangs from there. One that leads nowhere gets
   a top: whichever of its unplaced subjects would have the fewest routes folded away.
2. **Folding.** A subject is folded only if its shortest way down from a top is too long.
3. **Parents.** Unplaced subjects move between their old parents, without folding any more, until no
   one move is better for the books. What counts first is how many books would lose routes, then how
   many of their own subjects they'd lose, and how many routes in all. After that it's how many books
   need added tags, and then how many tags. A loop's top also gives way to another of its unplaced
   subjects, if the books would lose less and the same subjects would be folded.
4. **Tags.** A book gets the fewest added tags that keep all its routes. To make room, it gives up an
   old tag that a narrower one implies. If they still don't fit, it stays under as many of its own
   subjects as it can, and then keeps as many routes as it can.

### A mistaken link can fold a whole discipline
The input can't show which of a loop's links is the mistake, so that link may be kept and a true one
cut. Say that lasers is under both optics and technology, and that science is under lasers by mistake.
Science is then hung under lasers, what's below it is folded, and the losses are put down to the depth
limit. So the summary warns, with the largest count first:

    check the loop at "science": 3 folded in or below it

A loop here is two or more subjects that all lead up to one another once strikes are made, and goes
by the id that's first in the thesaurus. It's listed if none of its subjects is a top, and any folded
subject is in it or leads up to it. One subject may count for several loops.

Find the loop's links in loops.csv. `strike,science,lasers` mends it, and drops the false routes too.
`place,science,` makes science a top, and keeps those routes, by added tags if need be. The count isn't
what a mend would save, since some of those subjects may be too deep anyway.

## What's proved
These hold for every run that succeeds, whatever its thesaurus, books and decisions. A struck link
counts as if it had never been there. In the rules for the tree, a placed subject has only the link
that it was given.

**The tree**
- It has no loops, and each unplaced subject's parent was one of its old parents.
- Every old subject leads to exactly one surviving subject, which is within the depth limit.
- A subject is a top only if it had nothing above it, or is the one top of a loop with no way out.
- A subject is folded only if every way down to it from the chosen tops is over the depth limit.

**The books.** A book's "own subjects" are the survivors that its old tags lead to. "Other tags" are
any that fit its limit in the chosen tree, and put it under no new subject. Another tree might lose
less, as an example in NOTES.md shows.
- No book appears under a subject that it couldn't be reached from before.
- No book has more tags than its limit, a repeated tag, or a tag for a folded subject.
- A book keeps every route from a surviving subject, if any other tags could.
- If none could, it stays under as many of its own subjects as any other tags would allow. Of the
  tags that do that, it gets those that keep the most routes.
- A tag is added only if nothing else could keep the book under that subject.
- A book gives up the tag for one of its own subjects only when it's at its limit.

**The decisions**
- In a file that's accepted, the strikes and places are just those that its rows give. Each place is
  at the top, or under another subject that's above it once all strikes are made.
- Each placed subject is in tree.csv with just that parent.
- No book appears under a subject that it reached only through struck links.
- freeze.csv has just the run's strikes, and a place for each survivor. With the same thesaurus and
  depth limit, those give the same survivors, parents and depths, whatever the books. A folded subject
  may still lead to a different survivor. That the file is accepted when it's read back, and gives
  the rows in the same order, is only tested.

**The rows**
- No two subjects have the same id. A subject's id, name and old parents are just those in its own
  row of the input, and so are a book's old tags and any limit of its own.
- tree.csv has one row for each survivor and no others, with its name, parent and depth. A parent's
  row comes before its children's.
- Every old id is in tree.csv or has one `see` row, and never both. The `see` and `see also` rows are
  just those described above, and each leads to an id that's in tree.csv.
- books.csv has every record, in order, with only its subjects changed. Splitting that cell at the
  whole separator gives just the ids of the book's new tags, in order. If the separator is one `;`
  or `,` with spaces around it, none of those ids holds that mark. Nothing covers a loader that splits
  at part of any other separator.

Whether or not a run succeeds, it changes nothing on the disk except by saving the results. One that's
refused for an input, a place or the separator never starts to save.

**Where the proofs stop.** They start from the limits, rows and ids as the program has read them, and
end at the rows that it hands over to be written. Reading and writing are only tested.

Three things hold because the program checks its own answer on every run:
- Changing a loop's top makes no loop, and folds no subject that could survive.
- No placed subject is folded. If one would be, nothing is saved.
- A separator other than `|` splits no id, and nor does the bare `;` or `,` of one with spaces around
  it. If it would, nothing is saved. `|` is proved never to.

## What's only tested
- That each loop's top and each subject's parent are as good as described above, and how ties break.
- That a strike gives the very same tree, cross-references and books as deleting the link would.
- That a strike of a missing link and a circle of places are refused, and what each refusal lists.
- That the separator changes nothing but the `subjects` cells, and what its refusals list.
- That `"; "` and the like are refused for the same books as the bare mark, and that splitting at the
  mark and trimming gives back a book's ids.
- That valid input is accepted, and that a run ends without a panic.
- Reading the options and passing them on, reading the CSV, finding the columns, splitting a cell
  into ids, and reading a book's tag limit.
- The headers, the order of the rows in tree.csv and freeze.csv, turning rows into files, and saving
  through a crash or a failing disk.
- Which `--out` is refused before the move, and that a save that fails leaves nothing behind.
- The three reports and the summary, with its warnings about loops.

The choices are compared with a slow model on 3,500 random catalogs, of up to 60 subjects and a depth
limit of up to 12, and on 1,200 of them again with places. The rules are also checked from the saved
files alone, with and without decisions, on random catalogs with awkward ids, and on one with 30,000
subjects and 100,000 books. Another 500 are strict trees with redundant links to higher subjects,
where no book may lose a route or have its tags changed.
