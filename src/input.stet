// Reads the thesaurus and the books from CSV.
import csv
import unicode
import ./books { Book }
import ./thesaurus { Subject, Thesaurus }
import ./trees { Limit }

// This goes between the ids in a cell.
pub const id_separator = "|"

pub data Problem { line: Int, message: Text }

// A file is refused with all of its problems, so that they can be mended in one go.
pub data Invalid { problems: List<Problem> }

// `ids` and `names` are by subject.
pub data Terms {
  ids: List<Text>,
  names: List<Text>,
  by_id: Map<Text, Subject>,
  thesaurus: Thesaurus,
}

// `ids`, `books` and the sheet's rows are in the same order.
pub data Records { ids: List<Text>, books: List<Book>, sheet: Sheet, subjects_column: Size }

pub data Sheet { header: Row, rows: List<Row> }
pub data Row { line: Int, cells: List<Text> }

pub fn read_terms(text: Str) -> Terms {
  sheet = Sheet.read(text)
  (id_column, broader_column) = (sheet.required_column("id"), sheet.required_column("broader"))
  name_column = sheet.column("name") else id_column

  var problems = List<Problem>(), by_id = Map<Text, Subject>()
  ids = sheet.ids(id_column, edit problems)
  for at, id in ids {
    by_id[id] = u32(at)
    if id.contains(id_separator) {
      problems.push(sheet.rows[at].problem("an id can't contain {id_separator}"))
    }
  }

  var broader = List<List<Subject>>()
  for row in sheet.rows {
    broader.push(row.subjects(broader_column, by_id, edit problems))
  }

  refuse_any(problems)

  Terms {
    ids,
    names: sheet.rows.map(row => row.cells[name_column]),
    by_id,
    thesaurus: Thesaurus(broader),
  }
}

pub fn read_records(text: Str, terms: Terms, usual_limit: Limit) -> Records {
  claim if succeeds {
    every book in result.books { book.is_from(terms.thesaurus) }
  }

  sheet = Sheet.read(text)
  (id_column, subjects_column) = (sheet.required_column("id"), sheet.required_column("subjects"))
  limit_column = sheet.column("tag_limit")

  var problems = List<Problem>(), books = List<Book>()
  ids = sheet.ids(id_column, edit problems)
  for row in sheet.rows {
    tags = row.subjects(subjects_column, terms.by_id, edit problems)
    if row.tag_limit(limit_column, usual_limit) is some(limit) {
      books.push(Book(terms.thesaurus, tags, limit))
    } else {
      problems.push(row.problem("tag_limit has to be a whole number, and at least 1"))
    }
  }

  refuse_any(problems)
  Records { ids, books, sheet, subjects_column }
}

fn refuse_any(problems: [Problem]) {
  if not problems.is_empty() {
    fail Invalid { problems: problems.sorted_by(problem => problem.line) }
  }
}

fn invalid(line: Int, message: Str) -> Invalid { Invalid { problems: [Problem { line, message }] } }

fn Sheet.read(text: Str) -> Sheet {
  {
    var reader = csv.named_reader(text, ',')
    var sheet = Sheet { header: Row { line: reader.line, cells: reader.names }, rows: [] }
    while reader.next() {
      sheet.rows.push(Row { line: reader.line, cells: reader.row })
    }

    sheet
  } catch e {
    fail invalid(e.line, "{e.kind.message()}")
  }
}

fn Sheet.column(self, name: Str) -> Size? {
  names = @header.cells.map(cell => unicode.trim(cell).lower_ascii())
  if names.count(other => other == name) > 1 {
    fail invalid(@header.line, "two columns are called {name}")
  }

  names.find_where(other => other == name)
}

fn Sheet.required_column(self, name: Str) -> Size {
  @column(name) else fail invalid(@header.line, "there's no column called {name}")
}

fn Sheet.ids(self, column: Size, edit problems: List<Problem>) -> List<Text> {
  var ids = List<Text>(), first_lines = Map<Text, Int>()
  for row in @rows {
    id = unicode.trim(row.cells[column])
    ids.push(id)
    if id.is_empty() {
      problems.push(row.problem("the id is blank"))
    } else if first_lines.get(id) is some(line) {
      problems.push(row.problem("the id \"{id}\" is already on line {line}"))
    } else {
      first_lines[id] = row.line
    }
  }

  ids
}

fn Row.problem(self, message: Str) -> Problem { Problem { line: @line, message } }

// Returns the subjects that a cell lists, each once.
fn Row.subjects(
  self,
  column: Size,
  by_id: Map<Text, Subject>,
  edit problems: List<Problem>,
) -> List<Subject> {
  var subjects = Set<Subject>()
  for part in @cells[column].split_text(id_separator) {
    id = unicode.trim(part)
    if id.is_empty() { continue }
    if by_id.get(id) is some(subject) {
      subjects.add(subject)
    } else {
      problems.push(@problem("the thesaurus has no subject \"{id}\""))
    }
  }

  subjects.keys()
}

// Returns none if the row gives a limit that isn't valid.
fn Row.tag_limit(self, column: Size?, usual: Limit) -> Limit? {
  at = column else return usual
  cell = unicode.trim(@cells[at])
  if cell.is_empty() { usual } else { Limit.of(try cell.to_int()) }
}
