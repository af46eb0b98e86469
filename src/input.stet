// Reads the thesaurus and the books from CSV.
import csv
import unicode
import ./books { Book }
import ./thesaurus { Subject, Thesaurus }
import ./trees { Limit }

// This goes between the ids in a cell.
pub const id_separator = "|"

pub data Problem { line: Int, message: Text }

// A file is refused with all of its problems, so that they can be mended in one go.
pub data Invalid { problems: List<Problem> }

// `ids` and `names` are by subject.
pub type Terms {
  pub readonly ids: List<Text>,
  pub readonly names: List<Text>,
  by_id: Map<Text, Subject>,
  pub readonly thesaurus: Thesaurus,
}
  claim @ids.size == @names.size == @thesaurus.size()
  // An id that's written in a cell names just one subject.
  claim are_unique(@ids) and every id in @ids { not id.contains(id_separator) }
  claim is_index(@by_id, @ids)

pub spec fn are_unique(ids: [Text]) -> Bool {
  ids.all_distinct(id => id) and every id in ids { not id.is_empty() }
}

spec fn is_index(by_id: Map<Text, Subject>, ids: [Text]) -> Bool {
  every id, subject in by_id { subject < ids.size and ids[subject] == id }
}

// Whether `subjects` are just those whose ids are `listed`.
spec fn are_listed(subjects: [Subject], ids: [Text], listed: [Str]) -> Bool {
  (every subject in subjects {
    subject < ids.size and any id in listed { id == ids[subject] }
  })
    and every id in listed {
      any subject in subjects { id == ids[subject] }
    }
}

// `ids`, `books` and the sheet's rows are in the same order.
pub type Records {
  pub readonly ids: List<Text>,
  pub readonly books: List<Book>,
  pub readonly sheet: Sheet,
  pub readonly subjects_column: Size,
}
  claim @ids.size == @books.size == @sheet.rows.size

pub data Sheet { header: Row, rows: List<Row> }
pub data Row { line: Int, cells: List<Text> }

pub fn read_terms(text: Str) -> Terms {
  // A subject's parents are those that its row lists.
  claim if succeeds
      and Sheet.read(text) returns file
      and file.required_column("broader") returns column {
    file.rows.size == result.ids.size and every at, row in file.rows {
      are_listed(result.thesaurus.broader[at], result.ids, row.ids_in(column))
    }
  }

  // Its id and its name come from that same row.
  claim if succeeds
      and Sheet.read(text) returns file
      and file.required_column("id") returns id_at
      and file.column("name") returns name_at {
    every at, row in file.rows {
      result.ids[at] == unicode.trim(row.cells[id_at])
        and result.names[at] == row.cells[name_at else id_at]
    }
  }

  sheet = Sheet.read(text)
  (id_column, broader_column) = (sheet.required_column("id"), sheet.required_column("broader"))
  name_column = sheet.column("name") else id_column

  var problems = List<Problem>(), by_id = Map<Text, Subject>()
  ids = sheet.ids(id_column, edit problems)
  for at, id in ids {
    invariant is_index(by_id, ids)

    by_id[id] = u32(at)
    if id.contains(id_separator) {
      problems.push(sheet.rows[at].problem("an id can't contain {id_separator}"))
    }
  }

  var broader = List<List<Subject>>()
  for at, row in sheet.rows {
    invariant if problems.is_empty() {
      are_unique(ids)
        and (every id in ids { not id.contains(id_separator) })
        and every earlier in 0..at {
          are_listed(broader[earlier], ids, sheet.rows[earlier].ids_in(broader_column))
        }
    }

    broader.push(row.subjects(broader_column, by_id, edit problems))
  }

  refuse_any(problems)

  Terms {
    ids,
    names: sheet.rows.map(row => row.cells[name_column]),
    by_id,
    thesaurus: Thesaurus(broader),
  }
}

pub fn read_records(text: Str, terms: Terms, usual_limit: Limit) -> Records {
  claim if succeeds {
    every book in result.books { book.is_from(terms.thesaurus) }
  }

  // A book's tags are those that its row lists.
  claim if succeeds {
    every at, row in result.sheet.rows {
      are_listed(result.books[at].tags, terms.ids, row.ids_in(result.subjects_column))
    }
  }

  // No record is dropped or changed, and each book has its own row's limit, or else the usual one.
  claim if succeeds and Sheet.read(text) returns file and file.column("tag_limit") returns column {
    identical(result.sheet, file) and every at, row in file.rows {
      row.tag_limit(column, usual_limit) == result.books[at].tag_limit
    }
  }

  sheet = Sheet.read(text)
  (id_column, subjects_column) = (sheet.required_column("id"), sheet.required_column("subjects"))
  limit_column = sheet.column("tag_limit")

  var problems = List<Problem>(), books = List<Book>()
  ids = sheet.ids(id_column, edit problems)
  for at, row in sheet.rows {
    invariant if problems.is_empty() {
      books.size == at and every earlier in 0..at {
        are_listed(books[earlier].tags, terms.ids, sheet.rows[earlier].ids_in(subjects_column))
          and sheet.rows[earlier].tag_limit(limit_column, usual_limit) == books[earlier].tag_limit
      }
    }

    tags = row.subjects(subjects_column, terms.by_id, edit problems)
    if row.tag_limit(limit_column, usual_limit) is some(limit) {
      books.push(Book(terms.thesaurus, tags, limit))
    } else {
      problems.push(row.problem("tag_limit has to be a whole number, and at least 1"))
    }
  }

  refuse_any(problems)
  Records { ids, books, sheet, subjects_column }
}

// Returns the subject with this id, or else adds a problem with the row.
pub fn Terms.look_up(self, id: Str, row: Row, edit problems: List<Problem>) -> Subject? {
  claim if result is some(found) {
    @ids.get(found) == id and problems == old problems
  } else {
    not problems.is_empty()
  }

  subject = @by_id.get(id) else {
    problems.push(row.unknown_subject(id))
    return none
  }

  subject
}

pub fn Terms.id_or_blank(self, subject: Subject?) -> Str {
  if subject is some(at) { @ids[at] } else { "" }
}

// Gives each book the routes that it has in this thesaurus.
pub fn Records.reroute(edit self, thesaurus: Thesaurus) {
  claim @has_same_rows(old self) and every book in @books { book.is_from(thesaurus) }

  for edit book in @books { book = Book(thesaurus, book.tags, book.tag_limit) }
}

// Whether they differ only in their books' routes.
pub spec fn Records.has_same_rows(self, other: Records) -> Bool {
  @ids == other.ids
    and identical(@sheet, other.sheet)
    and @subjects_column == other.subjects_column
    and every at, book in @books {
      book.tags == other.books[at].tags and book.tag_limit == other.books[at].tag_limit
    }
}

pub fn refuse_any(problems: [Problem]) {
  if not problems.is_empty() {
    fail Invalid { problems: problems.sorted_by(problem => problem.line) }
  }
}

fn invalid(line: Int, message: Str) -> Invalid { Invalid { problems: [Problem { line, message }] } }

pub fn Sheet.read(text: Str) -> Sheet {
  claim if succeeds {
    every row in result.rows { row.cells.size == result.header.cells.size }
  }

  var reader = csv.reader(text, ','), rows = List<Row>(), problems = List<Problem>()
  {
    while reader.next() { rows.push(Row { line: reader.line, cells: reader.row }) }
  } catch e {
    problems.push(Problem { line: e.line, message: "{e.kind.message()}" })
  }

  header = if rows.is_empty() { Row { line: 1, cells: [] } } else { rows.remove(0) }
  for at, row in rows {
    invariant if problems.is_empty() {
      every earlier in 0..at { rows[earlier].cells.size == header.cells.size }
    }

    if row.cells.size != header.cells.size {
      problems.push(row.problem("a row has a different number of cells than the header"))
    }
  }

  refuse_any(problems)
  Sheet { header, rows }
}

fn Sheet.column(self, name: Str) -> Size? {
  names = @header.cells.map(cell => column_name(cell))
  if names.count(other => other == name) > 1 {
    fail invalid(@header.line, "two columns are called {name}")
  }

  names.find_where(other => other == name)
}

// The name that a header's cell goes by. Only tag_limit has other spellings, since it's optional
// and missing it would break a book's limit without a word.
fn column_name(cell: Str) -> Text {
  name = unicode.trim(cell).lower_ascii()
  letters = name.char_list().filter(it => not it.is_space() and it != '-' and it != '_')
  if letters == "taglimit".char_list() { "tag_limit" } else { name }
}

pub fn Sheet.required_column(self, name: Str) -> Size {
  @column(name) else fail invalid(@header.line, "there's no column called {name}")
}

fn Sheet.ids(self, column: Size, edit problems: List<Problem>) -> List<Text> {
  claim result.size == @rows.size
  claim every at, row in @rows { result[at] == unicode.trim(row.cells[column]) }
  claim if problems.is_empty() { are_unique(result) }

  var ids = List<Text>(), first_lines = Map<Text, Int>()
  for row in @rows {
    invariant if problems.is_empty() {
      are_unique(ids) and every it in ids { first_lines.has(it) }
    }

    id = unicode.trim(row.cells[column])
    ids.push(id)
    if id.is_empty() {
      problems.push(row.problem("the id is blank"))
    } else if first_lines.get(id) is some(line) {
      problems.push(row.problem("the id \"{id}\" is already on line {line}"))
    } else {
      first_lines[id] = row.line
    }
  }

  ids
}

pub fn Row.problem(self, message: Str) -> Problem { Problem { line: @line, message } }

fn Row.unknown_subject(self, id: Str) -> Problem {
  @problem("the thesaurus has no subject \"{id}\"")
}

fn Row.ids_in(self, column: Size) -> List<Str> {
  var ids = @cells[column].split_text(id_separator)
  for edit id in ids { id = unicode.trim(id) }
  ids.retain(id => not id.is_empty())
  ids
}

// Returns the subjects that a cell lists, each once.
fn Row.subjects(
  self,
  column: Size,
  by_id: Map<Text, Subject>,
  edit problems: List<Problem>,
) -> List<Subject> {
  claim if problems.is_empty() {
    (old problems).is_empty() and every ids: List<Text> {
      if is_index(by_id, ids) { are_listed(result, ids, @ids_in(column)) }
    }
  }

  listed = @ids_in(column)
  var subjects = Set<Subject>()
  for at, id in listed {
    invariant every subject in subjects {
      any it in listed { by_id.get(it) == subject }
    }

    invariant if problems.is_empty() {
      (old problems).is_empty()
        and every it in listed[..at] { by_id.get(it) is some(found) and subjects.has(found) }
    }

    if by_id.get(id) is some(subject) {
      subjects.add(subject)
    } else {
      problems.push(@unknown_subject(id))
    }
  }

  subjects.keys()
}

// Returns none if the row gives a limit that isn't valid.
fn Row.tag_limit(self, column: Size?, usual: Limit) -> Limit? {
  at = column else return usual
  cell = unicode.trim(@cells[at])
  if cell.is_empty() { usual } else { Limit.of(try cell.to_int()) }
}
