// Reads the editors' decisions from CSV.
import unicode
import ./books { Book }
import ./input { Records, Terms }
import ./loops { loop_links }
import ./sheets { Problem, Row, Sheet, refuse_any }
import ./thesaurus { Link, Places, Subject, Thesaurus }
import ./trees { Tree }

pub type Action = strike | place

pub type Decisions {
  pub readonly strikes: Set<Link>,
  pub readonly places: Places,
  place_lines: Map<Subject, Int>,  // The first line that gives each place.
  pub readonly mended: Thesaurus,  // The thesaurus without its struck links.
}
  claim @mended.allows(@places)

pub spec fn Decisions.are_for(self, given: Thesaurus) -> Bool {
  @mended.is_without(given, @strikes)
}

pub fn Decisions.empty(given: Thesaurus) -> Decisions {
  claim result.are_for(given) and result.strikes.is_empty() and result.places.is_empty()

  Decisions { strikes: Set(), places: Map(), place_lines: Map(), mended: given }
}

// A row whose action and ids are known. `parent` is none if its cell is blank.
data Decision { line: Int, action: Action, subject: Subject, parent: Subject? }

data Columns { action: Size, id: Size, broader: Size }

fn Columns.of(sheet: Sheet) -> Columns {
  Columns {
    action: sheet.required_column("action"),
    id: sheet.required_column("id"),
    broader: sheet.required_column("broader"),
  }
}

// Whether the row's cells name this decision's action and subjects.
spec fn Columns.name(self, row: Row, terms: Terms, decision: Decision) -> Bool {
  max(@action, max(@id, @broader)) < row.cells.size
    and Action.from_name(unicode.trim(row.cells[@action]).lower_ascii()) == decision.action
    and terms.ids.get(decision.subject) == unicode.trim(row.cells[@id])
    and if decision.parent is some(parent) {
      terms.ids.get(parent) == unicode.trim(row.cells[@broader])
    } else {
      unicode.trim(row.cells[@broader]).is_empty()
    }
}

spec fn Columns.spell(self, rows: [Row], terms: Terms, listed: [Decision]) -> Bool {
  listed.size == rows.size and every at, row in rows { @name(row, terms, listed[at]) }
}

spec fn are_strikes(strikes: Set<Link>, listed: [Decision]) -> Bool {
  (every it in listed {
    if it.action == :strike {
      it.parent is some(parent) and strikes.has(Link { subject: it.subject, parent })
    }
  })
    and every link in strikes {
      any it in listed {
        it.action == :strike and it.subject == link.subject and it.parent == link.parent
      }
    }
}

spec fn are_places(places: Places, listed: [Decision]) -> Bool {
  (every it in listed {
    if it.action == :place { places.get(it.subject) is some(place) and place == it.parent }
  })
    and every subject, _ in places {
      any it in listed { it.action == :place and it.subject == subject }
    }
}

pub fn read_decisions(text: Str, terms: Terms) -> Decisions {
  claim if succeeds { result.are_for(terms.thesaurus) }

  // The strikes and the places are just those that the rows give.
  claim if succeeds and Sheet.read(text) returns file and Columns.of(file) returns found {
    any listed: List<Decision> {
      found.spell(file.rows, terms, listed)
        and are_strikes(result.strikes, listed)
        and are_places(result.places, listed)
    }
  }

  sheet = Sheet.read(text)
  columns = Columns.of(sheet)
  var problems = List<Problem>(), listed = List<Decision>()
  for at, row in sheet.rows {
    invariant if problems.is_empty() { columns.spell(sheet.rows[..at], terms, listed) }

    if read_decision(row, columns, terms, edit problems) is some(decision) { listed.push(decision) }
  }

  strikes = collect_strikes(listed, terms, edit problems)
  mended = terms.thesaurus.without(strikes)
  (places, place_lines) = collect_places(listed, terms, mended, edit problems)
  refuse_any(problems)

  decisions = Decisions { strikes, places, place_lines, mended }
  decisions.refuse_circles(terms)
  decisions
}

fn read_decision(
  row: Row,
  columns: Columns,
  terms: Terms,
  edit problems: List<Problem>,
) -> Decision? {
  claim if problems.is_empty() {
    (old problems).is_empty() and result is some(decision) and columns.name(row, terms, decision)
  }

  word = unicode.trim(row.cells[columns.action])
  action = Action.from_name(word.lower_ascii())
  if action is none { problems.push(row.problem("there's no action \"{word}\"")) }

  subject = terms.look_up(unicode.trim(row.cells[columns.id]), row, edit problems)
  broader = unicode.trim(row.cells[columns.broader])
  var parent: Subject? = none
  if not broader.is_empty() { parent = try terms.look_up(broader, row, edit problems) }
  Decision { line: row.line, action: try action, subject: try subject, parent }
}

fn collect_strikes(listed: [Decision], terms: Terms, edit problems: List<Problem>) -> Set<Link> {
  claim if problems.is_empty() { (old problems).is_empty() and are_strikes(result, listed) }

  var strikes = Set<Link>()
  for at, decision in listed {
    invariant if problems.is_empty() {
      (old problems).is_empty() and are_strikes(strikes, listed[..at])
    }

    Decision { line, action, subject, parent } = decision
    if action != :strike { continue }
    if parent is some(above) and terms.thesaurus.broader[subject].has(above) {
      strikes.add(Link { subject, parent: above })
    } else {
      link = "from \"{terms.ids[subject]}\" up to \"{terms.id_or_blank(parent)}\""
      problems.push(Problem { line, message: "the thesaurus has no link {link}" })
    }
  }

  strikes
}

// Returns the places, and the first line that gives each.
fn collect_places(
  listed: [Decision],
  terms: Terms,
  mended: Thesaurus,
  edit problems: List<Problem>,
) -> (Places, Map<Subject, Int>) {
  proved require mended.size() == terms.ids.size
  claim if problems.is_empty() {
    (old problems).is_empty() and are_places(result.0, listed) and mended.allows(result.0)
  }

  var places: Places = Map(), lines = Map<Subject, Int>()
  for decision in listed {
    Decision { line, action, subject, parent } = decision
    if action != :place { continue }
    id = terms.ids[subject]
    first_line = lines.get_or_insert(subject, line)
    if places.get_or_insert(subject, parent) != parent {
      message = "\"{id}\" already has another place, on line {first_line}"
      problems.push(Problem { line, message })
    }

    if parent is some(above) and not mended.is_above(above, subject) {
      problems.push(Problem { line, message: "\"{terms.ids[above]}\" isn't above \"{id}\"" })
    }
  }

  (places, lines)
}

fn Decisions.refuse_circles(self, terms: Terms) {
  var links = List.filled(@mended.size(), List<Subject>())
  for subject, place in @places {
    if place is some(parent) { links[subject].push(parent) }
  }

  refuse_any(loop_links(Thesaurus(links)).map(link => {
    @place_problem(link.subject, terms, "is in a circle of places")
  }))
}

// How deep a place is can depend on the books, which choose the top of a loop that's above it.
pub fn Decisions.refuse_folded_places(self, terms: Terms, tree: Tree) {
  claim succeeds == every subject, _ in @places { tree.survives(subject) }

  folded = @places.keys().filter(subject => not tree.survives(subject))
  refuse_any(folded.map(subject => {
    @place_problem(
      subject,
      terms,
      "would have depth {tree.depths[subject]}, over the limit of {tree.max_depth}",
    )
  }))
}

fn Decisions.place_problem(self, subject: Subject, terms: Terms, fault: Str) -> Problem {
  line = @place_lines.get(subject) else panic("every place has a line")
  Problem { line, message: "\"{terms.ids[subject]}\" {fault}" }
}

// Leaves each book the routes that need no struck link.
pub fn Decisions.mend(self, edit records: Records) {
  claim records.has_same_rows(old records)
  claim every given: Thesaurus {
    if @are_for(given) and (every book in (old records).books { book.is_from(given) }) {
      every book in records.books { book.is_from(@mended) }
    }
  }

  if not @strikes.is_empty() { records.reroute(@mended) }
}

// Returns the routes that a mended book had before any link was struck.
pub fn Decisions.given_routes(self, given: Thesaurus, book: Book) -> List<Subject> {
  if @strikes.is_empty() { book.routes } else { given.routes_to(book.tags) }
}
