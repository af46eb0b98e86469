# subject-tree

subject-tree helps a library move to a catalog that allows each subject only one parent. In the old
thesaurus, music therapy can be under both music and medicine, and a reader who browses either one
finds its books. This program chooses one parent for each subject, and adds subjects to the books'
records so that readers still find them where they used to. It also breaks accidental loops, and
reports whatever is lost.

## Moving a catalog
You give it two CSV files, and the new catalog's two limits.

- `--max-depth` is the most levels that the tree may have. A subject with no parent is a *top*, and
  has depth 1. A subject that would be too deep is *folded*: it's left out of the tree, and its books
  go to a subject above it, which is its *survivor*. Every subject in the tree is its own survivor.
- `--max-tags` is the most subjects, or *tags*, that a book's record may have. A book can have a
  limit of its own instead.

A book has a *route* from a subject if browsing that subject, with all that's below it, finds the
book. The program tries to keep every route, and never makes a new one.

### An example
example/thesaurus.csv lists each subject's parents under `broader`, with `|` between them. Music
therapy has three. Rhythm and meter are each under the other by mistake, which is a *loop*.

```
id,name,broader
arts,Arts,
music,Music,arts
rhythm,Rhythm,music|meter
meter,Meter,rhythm
medicine,Medicine,
therapy,Therapy,medicine
psychology,Psychology,
music-therapy,Music therapy,music|therapy|psychology
drum-circles,Drum circles,music-therapy
```

example/books.csv lists each book's tags under `subjects`. The book b3 may only have two.

```
id,title,subjects,tag_limit
b1,Songs on the Ward,music-therapy,
b2,Drumming Together,drum-circles|meter,
b3,"Listening, Healing",music-therapy,2
b4,A History of Harmony,music|arts,
b5,Keeping Time,rhythm,
b6,The Talking Cure,therapy|psychology,
```

Run these commands in this project's folder. The results go in tmp/new, so remove that folder before
you run it again.

    stet build
    tmp/main example/thesaurus.csv example/books.csv --max-depth 3 --max-tags 3 --out tmp/new

The program prints a summary.

```
Subjects: 8 in the tree, 1 folded
Loops broken: 1
  check the loop at "rhythm": 1 folded in or below it
Books: 6 in all, 3 with added tags, 3 with lost routes
Tags added: 4
Routes: 30 before, 26 after
  gained: 0
  kept by added tags: 8
  lost to the depth limit: 2
  lost to tag limits: 2
```

The new tree is in tmp/new/tree.csv. Meter would have had depth 4, so it's folded into rhythm. Music
therapy is now under psychology alone.

```
id,name,parent,depth
arts,Arts,,1
music,Music,arts,2
rhythm,Rhythm,music,3
medicine,Medicine,,1
therapy,Therapy,medicine,2
psychology,Psychology,,1
music-therapy,Music therapy,psychology,2
drum-circles,Drum circles,music-therapy,3
```

The new records are in tmp/new/books.csv. The book b1 has gained the tags music and therapy, so
browsing those still finds it. There was room for only one of them on b3, which loses its routes from
therapy and medicine. The other two lost routes were from meter, which had found b2 and b5.

```
id,title,subjects,tag_limit
b1,Songs on the Ward,music-therapy|music|therapy,
b2,Drumming Together,drum-circles|rhythm|therapy,
b3,"Listening, Healing",music-therapy|music,2
b4,A History of Harmony,music|arts,
b5,Keeping Time,rhythm,
b6,The Talking Cure,therapy|psychology,
```

### What to read afterward
A run saves seven files. Read these three reports before you load anything.

1. **loops.csv** lists each link that was part of a loop, and whether it was `kept`, `cut`, or
   `struck` by an editor. Read it first, above all if the summary says to check a loop. Routes through
   a loop are kept like any others, which can add odd tags until the mistaken link is struck.
2. **lost_routes.csv** lists each route that a book lost, and whether it was lost to the `depth limit`,
   the `tag limit` or a `struck link`.
3. **browsing.csv** has a row for each old subject. It counts the books found `before` and `after`,
   and those `gained` and `lost`, and says what they were `lost_to`, such as `struck link|tag limit`.
   It also counts those `kept_by_added_tags`, and those tagged with the subject directly. `gained` is
   always 0, since it doesn't count the books that a reader finds by following a `see`.

The reports are for spreadsheets, so a cell that could run as a formula gets a `'` before it. If you
don't like what they show, change a limit or give [decisions](#decisions), and run it again.

The new catalog loads the next three files, and a later run can read the last.

| File | What it holds |
|-|-|
| tree.csv | It has each survivor with its parent and depth, in outline order. |
| books.csv | It has the records, with their new subjects. |
| cross_references.csv | It has a `see` from each folded subject to its survivor, and a `see also` from a subject to each of its old children that survives but is no longer below it. A survivor takes over the `see also` rows of the subjects folded into it. |
| freeze.csv | It has the decisions that give this tree again: the run's strikes, and then a `place` for each row of tree.csv. |

## Input
The files are UTF-8 CSV with a header row, and have `|` between the ids in a cell.

| File | Columns | Its other columns are |
|-|-|-|
| The thesaurus | `id`, `broader` (its parents' ids), and perhaps `name` | ignored |
| The books | `id`, `subjects`, and perhaps `tag_limit`, which replaces `--max-tags` where it isn't blank | copied unchanged |
| `--decisions FILE`, which is optional | `action`, `id` and `broader` | ignored |

Column names ignore case, and the spaces around them. `tag_limit` also ignores spaces, hyphens and
underscores anywhere, so it may be `Tag limit` or `TagLimit`, and two such columns are invalid. Any
other spelling, such as `tag limits` or `max_tags`, is just another column. books.csv keeps the
header as it was written.

## Decisions
Editors can overrule the program in a third file, which is given as `--decisions FILE`.

```
action,id,broader
strike,rhythm,meter
place,drum-circles,music
place,therapy,
```

- **`strike`** says that the link from `id` up to `broader` is a mistake. The tree, cross-references
  and books come out as if the thesaurus never had it.
- **`place`** makes `broader` the parent of `id`, or makes `id` a top if it's blank. The parent may be
  any other subject that's above it once all strikes are made, so a deep subject can be saved from
  folding. Tops and folding go by that link alone. Its unstruck old links still give routes and
  `see also` rows.

Actions ignore case, row order doesn't matter, and a repeated decision counts once. These are refused:
1. An unknown action or id, a strike of a link that isn't there, a place under a subject that isn't
   above, or a second, different place for one subject.
2. Failing those, each place that's in a circle of places.
3. Failing that, each placed subject that would be over the depth limit. This is only known once the
   move has been worked out, so it takes nearly as long as a whole run.

The reports still compare with the thesaurus as given. With the option, the summary also counts the
decisions, and the routes lost to struck links.

To keep a tree that's been approved, pass its run's freeze.csv as `--decisions`. The same thesaurus
and depth limit then give the same tree.csv, whatever the books and tag limits.

## Options and exit codes
`--out` names a new or empty folder, inside one that exists. It gets all seven files, or none. It
can't be `.` or a link. A full folder, a file, a link or a missing parent is refused once the inputs
have been found valid, before the move is worked out. Other trouble, such as a full disk or a parent
that you can't write to, only shows when the results are saved.

`--separator TEXT` puts TEXT between a book's ids in the `subjects` cells of books.csv, in place of
`|`. It's used just as it's given, so `--separator "; "` writes `jazz; dance`, and `--separator ","`
gets the cell quoted. Nothing else changes, and the input is still read with `|`. It's a bad option if:
- It's empty, or has a line feed or a carriage return in it.
- The catalog would split one of a book's new ids, as `;` would split `rock;pop`. Each such book is
  listed by its line. Nothing is escaped, so choose another separator, or change the id. This is only
  known once the move has been worked out, so it takes nearly as long as a whole run.

Many loaders split at `;` or `,` and trim. So one of those with spaces before or after it, such as
`"; "`, is refused whenever the bare mark would be. Any other separator is only checked as a whole:
`" / "` is accepted with the id `AC/DC`, which a loader that splits at `/` would misread.

Giving an option twice is a bad option, even with the same value, so put all decisions in one file.

The program exits with 1 if an input is invalid, and lists the problems by line. It exits with 2 for a
bad option or a file that can't be read as text, and with 3 if the results can't be saved. If only the
summary can't be printed, the results are saved, and it exits with 101, or 141 for a closed pipe.

## How it decides
A book's *own subjects* are the survivors that its old tags lead to.

1. **Loops.** A loop that leads up to another subject hangs from there. One that leads nowhere gets
   a top: whichever of its unplaced subjects would have the fewest routes folded away.
2. **Folding.** A subject is folded only if its shortest way down from a top is too long.
3. **Parents.** Unplaced subjects move between their old parents, without folding any more, until no
   one move is better for the books. What counts first is how many books would lose routes, then how
   many of their own subjects they'd lose, and how many routes in all. After that it's how many books
   need added tags, and then how many tags. A loop's top also gives way to another of its unplaced
   subjects, if the books would lose less and the same subjects would be folded.
4. **Tags.** A book gets the fewest added tags that keep all its routes. To make room, it gives up an
   old tag that a narrower one implies. If they still don't fit, it stays under as many of its own
   subjects as it can, and then keeps as many routes as it can.

### A mistaken link can fold a whole discipline
The input can't show which of a loop's links is the mistake, so that link may be kept and a true one
cut. Say that lasers is under both optics and technology, and that science is under lasers by mistake.
Science is then hung under lasers, what's below it is folded, and the losses are put down to the depth
limit. So the summary warns, with the largest count first:

    check the loop at "science": 3 folded in or below it

A loop here is two or more subjects that all lead up to one another once strikes are made, and goes
by the id that's first in the thesaurus. It's listed if none of its subjects is a top, and any folded
subject is in it or leads up to it. One subject may count for several loops.

Find the loop's links in loops.csv. `strike,science,lasers` mends it, and drops the false routes too.
`place,science,` makes science a top, and keeps those routes, by added tags if need be. The count isn't
what a mend would save, since some of those subjects may be too deep anyway.

## Known limits
- An empty `--out` folder is replaced, so it loses its group and mode. Someone else's is refused at
  the save, with the words "it already exists". A new folder avoids both.
- A freeze doesn't fix where a folded subject leads. With other books, it may lead to another of its
  nearest survivors.
- A file that isn't UTF-8 is refused with no line number, and a byte-order mark isn't kept.
- The search makes one change at a time, so it misses a better tree that takes two at once, and a
  higher depth limit can, rarely, lose more. No subject is folded to save a route, even one that has
  no books.
- The time depends on how tangled the thesaurus is. With 30,000 subjects and 100,000 books, a run took
  7 s at 1.3 parents a subject, and 87 s at 1.8. A million books under 100,000 lightly tangled subjects
  take about 2 min and 600 MB.

## What's proved
Stet's prover has shown that these rules hold for every run that succeeds, whatever its thesaurus,
books and decisions. A struck link counts as if it had never been there. In the rules for the tree, a
placed subject has only the link that it was given.

**The tree**
- It has no loops, and each unplaced subject's parent was one of its old parents.
- Every old subject leads to exactly one surviving subject, which is within the depth limit.
- A subject is a top only if it had nothing above it, or is the one top of a loop with no way out.
- A subject is folded only if every way down to it from the chosen tops is over the depth limit.

**The books.** "Other tags" are any that fit a book's limit in the chosen tree, and put it under no
new subject. Another tree might lose less, since the search makes one change at a time.
- No book appears under a subject that it couldn't be reached from before.
- No book has more tags than its limit, a repeated tag, or a tag for a folded subject.
- A book keeps every route from a surviving subject, if any other tags could.
- If none could, it stays under as many of its own subjects as any other tags would allow. Of the
  tags that do that, it gets those that keep the most routes.
- A tag is added only if nothing else could keep the book under that subject.
- A book gives up the tag for one of its own subjects only when it's at its limit.

**The decisions**
- In a file that's accepted, the strikes and places are just those that its rows give. Each place is
  at the top, or under another subject that's above it once all strikes are made.
- Each placed subject is in tree.csv with just that parent.
- No book appears under a subject that it reached only through struck links.
- freeze.csv has just the run's strikes, and a place for each survivor. With the same thesaurus and
  depth limit, those give the same survivors, parents and depths, whatever the books. A folded subject
  may still lead to a different survivor. That the file is accepted when it's read back, and gives
  the rows in the same order, is only tested.

**The rows**
- No two subjects have the same id. A subject's id, name and old parents are just those in its own
  row of the input, and so are a book's old tags and any limit of its own.
- tree.csv has one row for each survivor and no others, with its name, parent and depth. A parent's
  row comes before its children's.
- Every old id is in tree.csv or has one `see` row, and never both. The `see` and `see also` rows are
  just those described above, and each leads to an id that's in tree.csv.
- books.csv has every record, in order, with only its subjects changed. Splitting that cell at the
  whole separator gives just the ids of the book's new tags, in order. If the separator is one `;`
  or `,` with spaces around it, none of those ids holds that mark. Nothing covers a loader that splits
  at part of any other separator.

Whether or not a run succeeds, it changes nothing on the disk except by saving the results. One that's
refused for an input, a place or the separator never starts to save.

**Where the proofs stop.** They start from the limits, rows and ids as the program has read them, and
end at the rows that it hands over to be written. Reading and writing are only tested.

Three things hold because the program checks its own answer on every run:
- Changing a loop's top makes no loop, and folds no subject that could survive.
- No placed subject is folded. If one would be, nothing is saved.
- A separator other than `|` splits no id, and nor does the bare `;` or `,` of one with spaces around
  it. If it would, nothing is saved. `|` is proved never to.

## What's only tested
Tests check the following, and no proof covers them.

- That each loop's top and each subject's parent are as good as described above, and how ties break.
- That a strike gives the very same tree, cross-references and books as deleting the link would.
- That a strike of a missing link and a circle of places are refused, and what each refusal lists.
- That the separator changes nothing but the `subjects` cells, and what its refusals list.
- That `"; "` and the like are refused for the same books as the bare mark, and that splitting at the
  mark and trimming gives back a book's ids.
- That valid input is accepted, and that a run ends without a panic.
- Reading the options and passing them on, reading the CSV, finding the columns, splitting a cell
  into ids, and reading a book's tag limit.
- The headers, the order of the rows in tree.csv and freeze.csv, turning rows into files, and saving
  through a crash or a failing disk.
- Which `--out` is refused before the move, and that a save that fails leaves nothing behind.
- The three reports and the summary, with its warnings about loops.

The choices are compared with a slow model on 3,500 random catalogs, of up to 60 subjects and a depth
limit of up to 12, and on 1,200 of them again with places. The rules are also checked from the saved
files alone, with and without decisions, on random catalogs with awkward ids, and on one with 30,000
subjects and 100,000 books. Another 500 are strict trees with redundant links to higher subjects,
where no book may lose a route or have its tags changed.
