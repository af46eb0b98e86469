// Runs the real main on random catalogs with awkward ids, and checks the rules from its files
// alone.
import csv
import server/scenarios { read_file, run_command, write_file }
import ./main as tool
import ./thesaurus { Subject }
import ./worlds { World, above }

const awkward: List<Text> = ["plain", "a,b", "say \"so\"", "two\nlines", "Música", "a\r\nb; c"]

fn id_of(subject: Subject) -> Text { "{awkward[subject % awkward.size]} {subject}" }

fn cell_of(subjects: [Subject]) -> Text { subjects.map(subject => id_of(subject)).join(" | ") }

fn World.subject_of(self, id: Str) -> Subject {
  @subjects().first_where(subject => id_of(subject) == id) else panic("a file has an unknown id")
}

fn as_csv(rows: [List<Text>]) -> Text {
  var text = ""
  for row in rows { csv.add_exact_row(edit text, row, ',') }
  text
}

fn World.write_files(self) {
  var terms: List<List<Text>> = [["broader", "id", "name"]]
  for at, parents in @broader { terms.push([cell_of(parents), id_of(u32(at)), "={at}"]) }
  var records: List<List<Text>> = [["id", "title", "subjects", "tag_limit"]]
  for at, book in @books {
    records.push(["b{at}", "={id_of(u32(at))} ", cell_of(book.tags), "{book.limit}"])
  }

  write_file("web.csv", as_csv(terms))
  write_file("books.csv", as_csv(records))
}

fn saved_rows(name: Str) -> List<List<Text>> {
  text = read_file("new/{name}.csv") else panic("a file is missing")
  csv.rows(text, ',')[1..]
}

// The new catalog, as it would load the files. `links` and `leads_to` are by old subject.
data Loaded {
  links: List<List<Subject>>,
  leads_to: Map<Subject, Subject> = Map(),
  tags: List<List<Subject>> = [],
}

fn Loaded.survives(self, subject: Subject) -> Bool { @leads_to.get(subject) == subject }

fn Loaded.load_tree(edit self, world: World) {
  var tops = List<Subject>()
  for row in saved_rows("tree") {
    subject = world.subject_of(row[0])
    if row[2] == "" {
      tops.push(subject)
    } else {
      parent = world.subject_of(row[2])
      expect @survives(parent) and world.broader[subject].has(parent)
      @links[subject].push(parent)
    }

    expect not @survives(subject)
    expect row[1] == "={subject}" and row[3] == "{above(@links, [subject]).size}"
    @leads_to[subject] = subject
  }

  expect Set.of(@leads_to.keys()) == world.within_reach_of(tops)
  expect tops.all(top => above(world.broader, [top]).count(other => tops.has(other)) == 1)
}

fn Loaded.load_references(edit self, world: World) {
  var see_also = List<(Subject, Subject)>()
  for row in saved_rows("cross_references") {
    (from, to) = (world.subject_of(row[0]), world.subject_of(row[3]))
    expect @survives(to) and row[1] == "={from}" and row[4] == "={to}"
    if row[2] == "see also" {
      see_also.push((from, to))
    } else {
      expect row[2] == "see" and not @leads_to.has(from) and above(world.broader, [from]).has(to)
      @leads_to[from] = to
    }
  }

  expect @leads_to.size == world.broader.size

  var cut = Set<(Subject, Subject)>()
  for subject in world.subjects().filter(it => @survives(it)) {
    for parent in world.broader[subject] {
      if not above(@links, [subject]).has(@leads_to[parent]) {
        cut.add((@leads_to[parent], subject))
      }
    }
  }

  expect see_also.sorted() == cut.keys().sorted()
}

fn Loaded.load_books(edit self, world: World) {
  for at, row in saved_rows("books") {
    book = world.books[at]
    expect row == ["b{at}", "={id_of(u32(at))} ", row[2], "{book.limit}"]
    tags: List<Subject> = if row[2] == "" {
      []
    } else {
      row[2].split('|').map(id => world.subject_of(id))
    }

    possible = Set.of(above(world.broader, book.tags).keys().filter(it => @survives(it)))
    kept = above(@links, tags)
    expect tags.size <= book.limit and kept.difference(possible).is_empty()
    expect tags.size == book.limit or kept == possible
    @tags.push(tags)
  }

  expect @tags.size == world.books.size
}

fn Loaded.check_losses(self, world: World) {
  before = world.books.map(book => above(world.broader, book.tags))
  after = @tags.map(tags => above(@links, tags))
  var losses = List<Text>()
  for at, routes in before {
    for subject in routes.difference(after[at]) {
      cause = if @survives(subject) { "tag limit" } else { "depth limit" }
      losses.push("b{at} {id_of(subject)} {cause}")
    }
  }

  expect saved_rows("lost_routes").map(row => "{row[0]} {row[1]} {row[3]}").sorted()
    == losses.sorted()

  counts = world.subjects().map(subject => {
    (was, now) = (before.count(it => it.has(subject)), after.count(it => it.has(subject)))
    "{id_of(subject)} '={subject} {was} {now} 0 {was - now}"
  })

  expect saved_rows("browsing").map(row => row[..6].join(" ")) == counts
}

fn World.check_loops(self) {
  var looped = Set<(Subject, Subject)>()
  for subject in @subjects() {
    for parent in @broader[subject] {
      if above(@broader, [parent]).has(subject) { looped.add((subject, parent)) }
    }
  }

  reported = saved_rows("loops").map(row => (@subject_of(row[1]), @subject_of(row[3])))
  expect reported.sorted() == looped.keys().sorted()
}

test "the saved files keep the rules" (seed: u64, is_large: Bool) with scenarios {
  world = if is_large { World.large(seed) } else { World.small(seed) }
  scenarios.run(tool.main, autostart: false, () => {
    world.write_files()
    command = "web.csv books.csv --max-depth {world.max_depth} --max-tags 1 --out new"
    expect run_command(command).exit_code == 0

    var loaded = Loaded { links: List.filled(world.broader.size, List<Subject>()) }
    loaded.load_tree(world)
    loaded.load_references(world)
    loaded.load_books(world)
    loaded.check_losses(world)
    world.check_loops()
  })
}
