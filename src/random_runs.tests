// Runs the real main on random catalogs with awkward ids, and checks the rules from its files
// alone.
import csv
import random
import server/scenarios { CommandResult, read_file, run_command, write_file }
import ./commands { command, with_tool }
import ./thesaurus { Subject }
import ./worlds { OldBook, World, above }

const awkward: List<Text> = ["plain", "a,b", "say \"so\"", "two\nlines", "Música", "a\r\nb; c"]

fn id_of(subject: Subject) -> Text { "{awkward[subject % awkward.size]} {subject}" }

fn cell_of(subjects: [Subject]) -> Text { subjects.map(subject => id_of(subject)).join(" | ") }

fn World.subject_of(self, id: Str) -> Subject {
  @subjects().first_where(subject => id_of(subject) == id) else panic("a file has an unknown id")
}

fn as_csv(rows: [List<Text>]) -> Text {
  var text = ""
  for row in rows { csv.add_exact_row(edit text, row, ',') }
  text
}

fn World.write_files(self) {
  var terms: List<List<Text>> = [["broader", "id", "name"]]
  for at, parents in @broader { terms.push([cell_of(parents), id_of(u32(at)), "={at}"]) }
  var records: List<List<Text>> = [["id", "title", "subjects", "tag_limit"]]
  for at, book in @books {
    records.push(["b{at}", "={id_of(u32(at))} ", cell_of(book.tags), "{book.limit}"])
  }

  write_file("web.csv", as_csv(terms))
  write_file("books.csv", as_csv(records))
}

fn saved_rows(name: Str, folder: Str = "new") -> List<List<Text>> {
  text = read_file("{folder}/{name}.csv") else panic("a file is missing")
  csv.rows(text, ',')[1..]
}

// The new catalog, as it would load the files. `links` and `leads_to` are by old subject.
data Loaded {
  links: List<List<Subject>>,
  leads_to: Map<Subject, Subject> = Map(),
  tags: List<List<Subject>> = [],
}

fn Loaded.survives(self, subject: Subject) -> Bool { @leads_to.get(subject) == subject }

fn Loaded.load_tree(edit self, world: World) {
  links = world.placed_links()
  var tops = List<Subject>()
  for row in saved_rows("tree") {
    subject = world.subject_of(row[0])
    if row[2] == "" {
      tops.push(subject)
    } else {
      parent = world.subject_of(row[2])
      expect @survives(parent) and links[subject].has(parent)
      @links[subject].push(parent)
    }

    expect not @survives(subject)
    expect row[1] == "={subject}" and row[3] == "{above(@links, [subject]).size}"
    @leads_to[subject] = subject
  }

  expect Set.of(@leads_to.keys()) == world.within_reach_of(tops)
  expect tops.all(top => above(links, [top]).count(other => tops.has(other)) == 1)
  for subject, _ in world.places {
    expect @survives(subject) and @links[subject] == links[subject]
  }
}

fn Loaded.load_references(edit self, world: World) {
  var see_also = List<(Subject, Subject)>()
  for row in saved_rows("cross_references") {
    (from, to) = (world.subject_of(row[0]), world.subject_of(row[3]))
    expect @survives(to) and row[1] == "={from}" and row[4] == "={to}"
    if row[2] == "see also" {
      see_also.push((from, to))
    } else {
      expect row[2] == "see" and not @leads_to.has(from) and above(world.broader, [from]).has(to)
      @leads_to[from] = to
    }
  }

  expect @leads_to.size == world.broader.size

  var cut = Set<(Subject, Subject)>()
  for subject in world.subjects().filter(it => @survives(it)) {
    for parent in world.broader[subject] {
      if not above(@links, [subject]).has(@leads_to[parent]) {
        cut.add((@leads_to[parent], subject))
      }
    }
  }

  expect see_also.sorted() == cut.keys().sorted()
}

fn Loaded.load_books(edit self, world: World) {
  for at, row in saved_rows("books") {
    book = world.books[at]
    expect row == ["b{at}", "={id_of(u32(at))} ", row[2], "{book.limit}"]
    tags: List<Subject> = if row[2] == "" {
      []
    } else {
      row[2].split('|').map(id => world.subject_of(id))
    }

    possible = Set.of(above(world.broader, book.tags).keys().filter(it => @survives(it)))
    kept = above(@links, tags)
    expect tags.size <= book.limit and kept.difference(possible).is_empty()
    expect tags.size == book.limit or kept == possible
    @tags.push(tags)
  }

  expect @tags.size == world.books.size
}

fn Loaded.check_losses(self, given: World, world: World) {
  before = world.books.map(book => above(given.broader, book.tags))
  unstruck = world.books.map(book => above(world.broader, book.tags))
  after = @tags.map(tags => above(@links, tags))
  var losses = List<Text>(), causes = List.filled(world.broader.size, Set<Text>())
  for at, routes in before {
    for subject in routes.difference(after[at]) {
      limit = if @survives(subject) { "tag limit" } else { "depth limit" }
      cause = if unstruck[at].has(subject) { limit } else { "struck link" }
      causes[subject].add(cause)
      losses.push("b{at} {id_of(subject)} {cause}")
    }
  }

  expect saved_rows("lost_routes").map(row => "{row[0]} {row[1]} {row[3]}").sorted()
    == losses.sorted()

  counts = world.subjects().map(subject => {
    (was, now) = (before.count(it => it.has(subject)), after.count(it => it.has(subject)))
    lost_to = causes[subject].keys().sorted_by(cause => cause != "struck link").join("|")
    "{id_of(subject)} '={subject} {was} {now} 0 {was - now} {lost_to}"
  })

  expect saved_rows("browsing").map(row => row[..7].join(" ")) == counts
}

fn World.check_loops(self, mended: World) {
  var looped = Set<(Subject, Subject)>()
  for subject in @subjects() {
    for parent in @broader[subject] {
      if above(@broader, [parent]).has(subject) { looped.add((subject, parent)) }
    }
  }

  reported = saved_rows("loops").map(row => (@subject_of(row[1]), @subject_of(row[3])))
  expect reported.sorted() == looped.keys().sorted()
  for at, row in saved_rows("loops") {
    (subject, parent) = reported[at]
    expect (row[5] == "struck") == not mended.broader[subject].has(parent)
  }
}

// `world` is the `given` one, with its strikes and places.
fn check_files(given: World, world: World) {
  var loaded = Loaded { links: List.filled(world.broader.size, List<Subject>()) }
  loaded.load_tree(world)
  loaded.load_references(world)
  loaded.load_books(world)
  loaded.check_losses(given, world)
  given.check_loops(world)
  expect saved_rows("freeze")
    == given.strike_rows(world) + saved_rows("tree").map(row => ["place", row[0], row[2], row[1]])
}

fn World.strike_rows(self, mended: World) -> List<List<Text>> {
  var rows = List<List<Text>>()
  for at, parents in @broader {
    for parent in Set.of(parents).difference(Set.of(mended.broader[at])) {
      rows.push(["strike", id_of(u32(at)), id_of(parent), "={at}"])
    }
  }

  rows
}

// Runs the scene on a machine that has a random catalog's files.
fn with_world(seed: u64, is_large: Bool, scene: fn(World)) {
  world = if is_large { World.large(seed) } else { World.small(seed) }
  with_tool(() => {
    world.write_files()
    scene(world)
  })
}

// Every book has a limit of its own, so --max-tags has no effect.
fn World.run(self, out: Str, decisions: Str? = none, separator: Str? = none) -> CommandResult {
  run_command(
    command(
      max_depth: @max_depth,
      max_tags: 1,
      out: out,
      decisions: decisions,
      separator: separator,
    )
  )
}

test "the saved files keep the rules" (seed: u64, is_large: Bool) with scenarios {
  with_world(seed, is_large, world => {
    expect world.run("new").exit_code == 0
    check_files(world, world)
  })
}

// The rows come in any order, and some of them twice.
fn World.write_decisions(self, given: World, seed: u64) {
  var rng = random.new(seed), rows = given.strike_rows(self)
  for subject, _ in @places {
    rows.push(["place", id_of(subject), cell_of(@placed_links()[subject]), ""])
  }

  rows.append(rows.filter(_ => rng.below(4) == 0))
  rng.shuffle(edit rows)
  rows.insert(0, ["action", "id", "broader", "note"])
  write_file("d.csv", as_csv(rows))
}

// Returns the subject that a message refuses, and checks that it could have had that depth.
fn World.too_deep(self, message: Str) -> Subject {
  (before, some(after)) =
    message.cut_text("\" would have depth ") else panic("it's another problem")
  subject = u32(before.cut_last(' ').1?.to_int() else panic("an id ends with its number"))
  depth = after.cut(',').0.to_int() else panic("the depth is missing")
  links = @placed_links()
  (within, nearer) = (above(links, [subject], depth - 1), above(links, [subject], depth - 2))
  expect @places.has(subject) and depth > @max_depth
  expect nearer.all(it => not links[it].is_empty())
  expect within.difference(nearer)
    .any(top => above(links, [top]).all(it => above(links, [it]).has(top)))
  subject
}

// Runs it with random decisions, and withdraws the places that are too deep until it succeeds.
fn World.run_decided(self, seed: u64) -> World {
  var world = @with_strikes(seed).with_places(seed)
  loop {
    world.write_decisions(self, seed)
    run = world.run("new", decisions: "d.csv")
    if run.exit_code == 0 { return world }
    expect run.exit_code == 1 and read_file("new/tree.csv") is none
    refused = run.stderr.split_text("subject-tree: ")[1..].map(message => world.too_deep(message))
    expect not refused.is_empty()
    for subject in refused { _ = world.places.swap_remove(subject) }
  }
}

test "the saved files obey the decisions" (seed: u64, is_large: Bool) with scenarios {
  with_world(seed, is_large, given => check_files(given, given.run_decided(seed)))
}

test "it's as if the thesaurus never had a struck link" (seed: u64, is_large: Bool) with scenarios {
  with_world(seed, is_large, given => {
    world = given.run_decided(seed)
    world.write_files()
    world.write_decisions(world, seed +% 1)
    expect world.run("never", decisions: "d.csv").exit_code == 0
    for name in ["tree", "cross_references", "books"] {
      expect saved_rows(name, "never") == saved_rows(name)
    }
  })
}

test "freeze.csv gives the same tree for any books" (seed: u64, is_large: Bool) with scenarios {
  with_world(seed, is_large, given => {
    _ = given.run_decided(seed)
    books = World.large(~seed).books.map(book => {
      OldBook { ..book, tags: book.tags.map(tag => u32(tag % given.broader.size)) }
    })

    World { ..given, books }.write_files()
    expect given.run("again", decisions: "new/freeze.csv").exit_code == 0
    expect read_file("again/tree.csv") == read_file("new/tree.csv")
    expect read_file("again/freeze.csv") == read_file("new/freeze.csv")
  })
}

// An id ends with a digit, so it can't run into any of these. They only split one that holds them.
const separators: List<Text> = ["|", ";", ",", "; ", " ", "||", " | ", "\"", "ú", "\t", "--"]

test "a separator changes only what's between a book's ids" (seed: u64, is_large: Bool)
    with scenarios {
  separator = separators[Int(seed % u64(separators.size))]
  with_world(seed, is_large, given => {
    _ = given.run_decided(seed)
    plain = given.run("plain", decisions: "d.csv")
    run = given.run("other", decisions: "d.csv", separator: separator)
    var rows = saved_rows("books", "plain")
    split = rows.count(row => row[2].split('|').any(id => id.contains(separator)))
    if split > 0 {
      expect run.exit_code == 2 and run.stderr.count("--separator") == split
      expect read_file("other/books.csv") is none
      return
    }

    expect run == plain
    for edit row in rows { row[2] = row[2].replace("|", separator) }
    expect saved_rows("books", "other") == rows
    expect separator != "|" or read_file("other/books.csv") == read_file("plain/books.csv")
    for name in ["tree", "cross_references", "freeze", "browsing", "lost_routes", "loops"] {
      expect read_file("other/{name}.csv") == read_file("plain/{name}.csv")
    }
  })
}

type Mark = semicolon | comma
type Padding = Int where 0 <= it <= 2

test "a loader that splits at the mark and trims finds just each book's tags" (
  seed: u64,
  kind: Mark,
  before: Padding,
  after: Padding,
) with scenarios {
  mark = if kind == :semicolon { ";" } else { "," }
  separator = " ".repeat(before) + mark + " ".repeat(after)
  with_world(seed, is_large: false, world => {
    expect world.run("plain").exit_code == 0
    tags = saved_rows("books", "plain").map(row => row[2].split_text("|").map(id => "{id}"))
    bare = world.run("bare", separator: mark)
    run = world.run("new", separator: separator)
    if run.exit_code == 0 {
      expect saved_rows("books").map(row => row[2].split_text(mark).map(id => "{id.trim()}"))
        == tags
    } else {
      expect read_file("new/books.csv") is none
    }

    expect run.exit_code == bare.exit_code
    expect run.stderr
      == bare.stderr.replace("--separator \"{mark}\"", "--separator \"{separator}\"")
  })
}

// The summary's warnings, worked out slowly from the unstruck links and the saved tree.
fn World.loop_warnings(self, folder: Str) -> List<Text> {
  tree = Map.of(saved_rows("tree", folder), row => (@subject_of(row[0]), row[2]))
  higher = @subjects().map(subject => above(@broader, [subject]))
  var warnings = List<(Int, Text)>()
  for subject in @subjects() {
    members = @subjects().filter(it => higher[subject].has(it) and higher[it].has(subject))
    if members.size < 2 or members[0] != subject { continue }
    if members.any(it => tree.get(it) == "") { continue }
    count = @subjects().count(it => not tree.has(it) and higher[it].has(subject))
    id = id_of(subject).replace("\r", "\u{fffd}").replace("\n", "\u{fffd}")
    if count > 0 {
      warnings.push((count, "  check the loop at \"{id}\": {count} folded in or below it"))
    }
  }

  warnings.sorted_by(((count, _)) => -count).map(((_, line)) => line)
}

fn warnings_in(summary: Str) -> List<Text> {
  lines = summary.lines()[2..]
  lines[..lines.find_where(line => not line.starts_with(" ")) else panic("it ends early")].map(
    line => "{line}"
  )
}

test "the summary warns of just the loops that have no top and fold something" (
  seed: u64,
  is_large: Bool,
) with scenarios {
  with_world(seed, is_large, given => {
    world = given.run_decided(seed)
    decided = given.run("decided", decisions: "d.csv")
    expect warnings_in(decided.stdout) == world.loop_warnings("decided")
    plain = given.run("plain")
    expect warnings_in(plain.stdout) == given.loop_warnings("plain")
  })
}
