// Reads the editors' decisions from CSV.
import unicode
import ./books { Book }
import ./input { Problem, Records, Row, Sheet, Terms, refuse_any }
import ./loops { loop_links }
import ./thesaurus { Link, Places, Subject, Thesaurus }
import ./trees { Tree }

pub type Action = strike | place

pub type Decisions {
  pub readonly strikes: Set<Link>,
  pub readonly places: Places,
  place_lines: Map<Subject, Int>,  // The first line that gives each place.
  pub readonly mended: Thesaurus,  // The thesaurus without its struck links.
}

pub fn Decisions.empty(given: Thesaurus) -> Decisions {
  Decisions { strikes: Set(), places: Map(), place_lines: Map(), mended: given }
}

// A row whose action and ids are known. `parent` is none if its cell is blank.
data Decision { line: Int, action: Action, subject: Subject, parent: Subject? }

data Columns { action: Size, id: Size, broader: Size }

pub fn read_decisions(text: Str, terms: Terms) -> Decisions {
  sheet = Sheet.read(text)
  columns = Columns {
    action: sheet.required_column("action"),
    id: sheet.required_column("id"),
    broader: sheet.required_column("broader"),
  }

  var problems = List<Problem>(), listed = List<Decision>()
  for row in sheet.rows {
    if read_decision(row, columns, terms, edit problems) is some(decision) { listed.push(decision) }
  }

  strikes = collect_strikes(listed, terms, edit problems)
  mended = terms.thesaurus.without(strikes)
  var decisions = Decisions { strikes, places: Map(), place_lines: Map(), mended }
  for decision in listed {
    if decision.action == :place { decisions.add_place(decision, terms, edit problems) }
  }

  refuse_any(problems)
  decisions.refuse_circles(terms)
  decisions
}

fn read_decision(
  row: Row,
  columns: Columns,
  terms: Terms,
  edit problems: List<Problem>,
) -> Decision? {
  word = unicode.trim(row.cells[columns.action])
  action = Action.from_name(word.lower_ascii())
  if action is none { problems.push(row.problem("there's no action \"{word}\"")) }

  subject = terms.look_up(unicode.trim(row.cells[columns.id]), row, edit problems)
  broader = unicode.trim(row.cells[columns.broader])
  var parent: Subject? = none
  if not broader.is_empty() { parent = try terms.look_up(broader, row, edit problems) }
  Decision { line: row.line, action: try action, subject: try subject, parent }
}

fn collect_strikes(listed: [Decision], terms: Terms, edit problems: List<Problem>) -> Set<Link> {
  var strikes = Set<Link>()
  for Decision { line, action, subject, parent } in listed {
    if action != :strike { continue }
    if parent is some(above) and terms.thesaurus.broader[subject].has(above) {
      strikes.add(Link { subject, parent: above })
    } else {
      link = "from \"{terms.ids[subject]}\" up to \"{terms.id_or_blank(parent)}\""
      problems.push(Problem { line, message: "the thesaurus has no link {link}" })
    }
  }

  strikes
}

fn Decisions.add_place(edit self, decision: Decision, terms: Terms, edit problems: List<Problem>) {
  Decision { line, subject, parent, .. } = decision
  id = terms.ids[subject]
  first_line = @place_lines.get_or_insert(subject, line)
  if @places.get(subject) is some(first) and first != parent {
    problems.push(Problem {
      line,
      message: "\"{id}\" already has another place, on line {first_line}",
    })
  }

  if parent is some(above) and not @mended.is_above(above, subject) {
    problems.push(Problem { line, message: "\"{terms.ids[above]}\" isn't above \"{id}\"" })
  }

  if not @places.has(subject) { @places[subject] = parent }
}

fn Decisions.refuse_circles(self, terms: Terms) {
  var links = List.filled(@mended.size(), List<Subject>())
  for subject, place in @places {
    if place is some(parent) { links[subject].push(parent) }
  }

  refuse_any(loop_links(Thesaurus(links)).map(link => {
    @place_problem(link.subject, terms, "is in a circle of places")
  }))
}

// How deep a place is can depend on the books, which choose the top of a loop that's above it.
pub fn Decisions.refuse_folded_places(self, terms: Terms, tree: Tree) {
  folded = @places.keys().filter(subject => not tree.survives(subject))
  refuse_any(folded.map(subject => {
    @place_problem(
      subject,
      terms,
      "would have depth {tree.depths[subject]}, over the limit of {tree.max_depth}",
    )
  }))
}

fn Decisions.place_problem(self, subject: Subject, terms: Terms, fault: Str) -> Problem {
  line = @place_lines.get(subject) else panic("every place has a line")
  Problem { line, message: "\"{terms.ids[subject]}\" {fault}" }
}

// Leaves each book the routes that need no struck link.
pub fn Decisions.mend(self, edit records: Records) {
  if not @strikes.is_empty() { records.reroute(@mended) }
}

// Returns the routes that a mended book had before any link was struck.
pub fn Decisions.given_routes(self, given: Thesaurus, book: Book) -> List<Subject> {
  if @strikes.is_empty() { book.routes } else { given.routes_to(book.tags) }
}
