// Reads the editors' decisions from CSV.
import unicode
import ./books { Book }
import ./input { Problem, Records, Row, Sheet, Terms, refuse_any }
import ./thesaurus { Link, Subject, Thesaurus }

pub type Action = strike

pub type Decisions {
  pub readonly strikes: Set<Link>,
  pub readonly mended: Thesaurus,  // The thesaurus without its struck links.
}

pub fn Decisions.empty(given: Thesaurus) -> Decisions {
  Decisions { strikes: Set(), mended: given }
}

// A row whose action and ids are known. `parent` is none if its cell is blank.
data Decision { line: Int, action: Action, subject: Subject, parent: Subject? }

data Columns { action: Size, id: Size, broader: Size }

pub fn read_decisions(text: Str, terms: Terms) -> Decisions {
  sheet = Sheet.read(text)
  columns = Columns {
    action: sheet.required_column("action"),
    id: sheet.required_column("id"),
    broader: sheet.required_column("broader"),
  }

  var problems = List<Problem>(), listed = List<Decision>()
  for row in sheet.rows {
    if read_decision(row, columns, terms, edit problems) is some(decision) { listed.push(decision) }
  }

  strikes = collect_strikes(listed, terms, edit problems)
  refuse_any(problems)
  Decisions { strikes, mended: terms.thesaurus.without(strikes) }
}

fn read_decision(
  row: Row,
  columns: Columns,
  terms: Terms,
  edit problems: List<Problem>,
) -> Decision? {
  word = unicode.trim(row.cells[columns.action])
  action = Action.from_name(word.lower_ascii())
  if action is none { problems.push(row.problem("there's no action \"{word}\"")) }

  subject = terms.look_up(unicode.trim(row.cells[columns.id]), row, edit problems)
  broader = unicode.trim(row.cells[columns.broader])
  var parent: Subject? = none
  if not broader.is_empty() { parent = try terms.look_up(broader, row, edit problems) }
  Decision { line: row.line, action: try action, subject: try subject, parent }
}

fn collect_strikes(listed: [Decision], terms: Terms, edit problems: List<Problem>) -> Set<Link> {
  var strikes = Set<Link>()
  for Decision { line, action, subject, parent } in listed {
    if action != :strike { continue }
    if parent is some(above) and terms.thesaurus.broader[subject].has(above) {
      strikes.add(Link { subject, parent: above })
    } else {
      link = "from \"{terms.ids[subject]}\" up to \"{terms.id_or_blank(parent)}\""
      problems.push(Problem { line, message: "the thesaurus has no link {link}" })
    }
  }

  strikes
}

// Leaves each book the routes that need no struck link.
pub fn Decisions.mend(self, edit records: Records) {
  if not @strikes.is_empty() { records.reroute(@mended) }
}

// Returns the routes that a mended book had before any link was struck.
pub fn Decisions.given_routes(self, given: Thesaurus, book: Book) -> List<Subject> {
  if @strikes.is_empty() { book.routes } else { given.routes_to(book.tags) }
}
