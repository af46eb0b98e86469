// Reads the thesaurus and the books from their sheets.
import unicode
import ./books { Book }
import ./sheets { Problem, Row, Sheet, are_unique, refuse_any }
import ./thesaurus { Subject, Thesaurus }
import ./trees { Limit }

// This goes between the ids in a cell.
pub const id_separator = "|"

// `ids` and `names` are by subject.
pub type Terms {
  pub readonly ids: List<Text>,
  pub readonly names: List<Text>,
  by_id: Map<Text, Subject>,
  pub readonly thesaurus: Thesaurus,
}
  claim @ids.size == @names.size == @thesaurus.size()
  // An id that's written in a cell names just one subject.
  claim are_unique(@ids) and every id in @ids { not id.contains(id_separator) }
  claim is_index(@by_id, @ids)

spec fn is_index(by_id: Map<Text, Subject>, ids: [Text]) -> Bool {
  every id, subject in by_id { subject < ids.size and ids[subject] == id }
}

// Whether `subjects` are just those whose ids are `listed`.
spec fn are_listed(subjects: [Subject], ids: [Text], listed: [Str]) -> Bool {
  (every subject in subjects {
    subject < ids.size and any id in listed { id == ids[subject] }
  })
    and every id in listed {
      any subject in subjects { id == ids[subject] }
    }
}

// `ids`, `books` and the sheet's rows are in the same order.
pub type Records {
  pub readonly ids: List<Text>,
  pub readonly books: List<Book>,
  pub readonly sheet: Sheet,
  pub readonly subjects_column: Size,
}
  claim @ids.size == @books.size == @sheet.rows.size

pub fn read_terms(text: Str) -> Terms {
  // A subject's parents are those that its row lists.
  claim if succeeds
      and Sheet.read(text) returns file
      and file.required_column("broader") returns column {
    file.rows.size == result.ids.size and every at, row in file.rows {
      are_listed(result.thesaurus.broader[at], result.ids, ids_in(row, column))
    }
  }

  // Its id and its name come from that same row.
  claim if succeeds
      and Sheet.read(text) returns file
      and file.required_column("id") returns id_at
      and file.column("name") returns name_at {
    every at, row in file.rows {
      result.ids[at] == unicode.trim(row.cells[id_at])
        and result.names[at] == row.cells[name_at else id_at]
    }
  }

  sheet = Sheet.read(text)
  (id_column, broader_column) = (sheet.required_column("id"), sheet.required_column("broader"))
  name_column = sheet.column("name") else id_column

  var problems = List<Problem>(), by_id = Map<Text, Subject>()
  ids = sheet.ids(id_column, edit problems)
  for at, id in ids {
    invariant is_index(by_id, ids)

    by_id[id] = u32(at)
    if id.contains(id_separator) {
      problems.push(sheet.rows[at].problem("an id can't contain {id_separator}"))
    }
  }

  var broader = List<List<Subject>>()
  for at, row in sheet.rows {
    invariant if problems.is_empty() {
      are_unique(ids)
        and (every id in ids { not id.contains(id_separator) })
        and every earlier in 0..at {
          are_listed(broader[earlier], ids, ids_in(sheet.rows[earlier], broader_column))
        }
    }

    broader.push(subjects_in(row, broader_column, by_id, edit problems))
  }

  refuse_any(problems)

  Terms {
    ids,
    names: sheet.rows.map(row => row.cells[name_column]),
    by_id,
    thesaurus: Thesaurus(broader),
  }
}

pub fn read_records(text: Str, terms: Terms, usual_limit: Limit) -> Records {
  claim if succeeds {
    every book in result.books { book.is_from(terms.thesaurus) }
  }

  // A book's tags are those that its row lists.
  claim if succeeds {
    every at, row in result.sheet.rows {
      are_listed(result.books[at].tags, terms.ids, ids_in(row, result.subjects_column))
    }
  }

  // No record is dropped or changed, and each book has its own row's limit, or else the usual one.
  claim if succeeds and Sheet.read(text) returns file and tag_limit_column(file) returns column {
    identical(result.sheet, file) and every at, row in file.rows {
      tag_limit_in(row, column, usual_limit) == result.books[at].tag_limit
    }
  }

  sheet = Sheet.read(text)
  (id_column, subjects_column) = (sheet.required_column("id"), sheet.required_column("subjects"))
  limit_column = tag_limit_column(sheet)

  var problems = List<Problem>(), books = List<Book>()
  ids = sheet.ids(id_column, edit problems)
  for at, row in sheet.rows {
    invariant if problems.is_empty() {
      books.size == at and every earlier in 0..at {
        are_listed(books[earlier].tags, terms.ids, ids_in(sheet.rows[earlier], subjects_column))
          and tag_limit_in(sheet.rows[earlier], limit_column, usual_limit)
            == books[earlier].tag_limit
      }
    }

    tags = subjects_in(row, subjects_column, terms.by_id, edit problems)
    if tag_limit_in(row, limit_column, usual_limit) is some(limit) {
      books.push(Book(terms.thesaurus, tags, limit))
    } else {
      problems.push(row.problem("tag_limit has to be a whole number, and at least 1"))
    }
  }

  refuse_any(problems)
  Records { ids, books, sheet, subjects_column }
}

// Returns the subject with this id, or else adds a problem with the row.
pub fn Terms.look_up(self, id: Str, row: Row, edit problems: List<Problem>) -> Subject? {
  claim if result is some(found) {
    @ids.get(found) == id and problems == old problems
  } else {
    not problems.is_empty()
  }

  look_up(@by_id, id, row, edit problems)
}

// It takes just the index, since the thesaurus's own ids are looked up before it has any Terms.
fn look_up(by_id: Map<Text, Subject>, id: Str, row: Row, edit problems: List<Problem>) -> Subject? {
  subject = by_id.get(id)
  if subject is none {
    problems.push(row.problem("the thesaurus has no subject \"{id}\""))
  }

  subject
}

pub fn Terms.id_or_blank(self, subject: Subject?) -> Str {
  if subject is some(at) { @ids[at] } else { "" }
}

// Gives each book the routes that it has in this thesaurus.
pub fn Records.reroute(edit self, thesaurus: Thesaurus) {
  claim @has_same_rows(old self) and every book in @books { book.is_from(thesaurus) }

  for edit book in @books { book = Book(thesaurus, book.tags, book.tag_limit) }
}

// Whether they differ only in their books' routes.
pub spec fn Records.has_same_rows(self, other: Records) -> Bool {
  @ids == other.ids
    and identical(@sheet, other.sheet)
    and @subjects_column == other.subjects_column
    and every at, book in @books {
      book.tags == other.books[at].tags and book.tag_limit == other.books[at].tag_limit
    }
}

fn ids_in(row: Row, column: Size) -> List<Str> {
  var ids = row.cells[column].split_text(id_separator)
  for edit id in ids { id = unicode.trim(id) }
  ids.retain(id => not id.is_empty())
  ids
}

// Returns the subjects that a cell lists, each once.
fn subjects_in(
  row: Row,
  column: Size,
  by_id: Map<Text, Subject>,
  edit problems: List<Problem>,
) -> List<Subject> {
  claim if problems.is_empty() {
    (old problems).is_empty() and every ids: List<Text> {
      if is_index(by_id, ids) { are_listed(result, ids, ids_in(row, column)) }
    }
  }

  listed = ids_in(row, column)
  var subjects = Set<Subject>()
  for at, id in listed {
    invariant every subject in subjects {
      any it in listed { by_id.get(it) == subject }
    }

    invariant if problems.is_empty() {
      (old problems).is_empty()
        and every it in listed[..at] { by_id.get(it) is some(found) and subjects.has(found) }
    }

    if look_up(by_id, id, row, edit problems) is some(subject) { subjects.add(subject) }
  }

  subjects.keys()
}

// Only this column has other spellings, since it's optional and missing it would break a book's
// limit without a word.
fn tag_limit_column(sheet: Sheet) -> Size? {
  sheet.column_where("tag_limit", name => {
    letters = name.char_list().filter(it => not it.is_space() and it != '-' and it != '_')
    letters == "taglimit".char_list()
  })
}

// Returns none if the row gives a limit that isn't valid.
fn tag_limit_in(row: Row, column: Size?, usual: Limit) -> Limit? {
  at = column else return usual
  cell = unicode.trim(row.cells[at])
  if cell.is_empty() { usual } else { Limit.of(try cell.to_int()) }
}
