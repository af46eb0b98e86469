// Reads any CSV file that has a header row, and lists what's wrong with it by line.
import csv
import unicode

pub data Problem { line: Int, message: Text }

// A file is refused with all of its problems, so that they can be mended in one go.
pub data Invalid { problems: List<Problem> }

pub data Sheet { header: Row, rows: List<Row> }
pub data Row { line: Int, cells: List<Text> }

pub spec fn are_unique(ids: [Text]) -> Bool {
  ids.all_distinct(id => id) and every id in ids { not id.is_empty() }
}

pub fn refuse_any(problems: [Problem]) {
  if not problems.is_empty() {
    fail Invalid { problems: problems.sorted_by(problem => problem.line) }
  }
}

fn invalid(line: Int, message: Str) -> Invalid { Invalid { problems: [Problem { line, message }] } }

pub fn Sheet.read(text: Str) -> Sheet {
  claim if succeeds {
    every row in result.rows { row.cells.size == result.header.cells.size }
  }

  var reader = csv.reader(text, ','), rows = List<Row>(), problems = List<Problem>()
  {
    while reader.next() { rows.push(Row { line: reader.line, cells: reader.row }) }
  } catch e {
    problems.push(Problem { line: e.line, message: "{e.kind.message()}" })
  }

  header = if rows.is_empty() { Row { line: 1, cells: [] } } else { rows.remove(0) }
  for at, row in rows {
    invariant if problems.is_empty() {
      every earlier in 0..at { rows[earlier].cells.size == header.cells.size }
    }

    if row.cells.size != header.cells.size {
      problems.push(row.problem("a row has a different number of cells than the header"))
    }
  }

  refuse_any(problems)
  Sheet { header, rows }
}

// A column's name ignores case, and the spaces around it.
pub fn Sheet.column(self, name: Str) -> Size? { @column_where(name, other => other == name) }

// Finds a column that has several spellings. Each is trimmed and in lower case when it's tested.
pub fn Sheet.column_where(self, name: Str, is_spelling: fn(Str) -> Bool) -> Size? {
  names = @header.cells.map(cell => unicode.trim(cell).lower_ascii())
  if names.count(other => is_spelling(other)) > 1 {
    fail invalid(@header.line, "two columns are called {name}")
  }

  names.find_where(other => is_spelling(other))
}

pub fn Sheet.required_column(self, name: Str) -> Size {
  @column(name) else fail invalid(@header.line, "there's no column called {name}")
}

// Returns a column's ids, and adds a problem for each that's blank or repeated.
pub fn Sheet.ids(self, column: Size, edit problems: List<Problem>) -> List<Text> {
  claim result.size == @rows.size
  claim every at, row in @rows { result[at] == unicode.trim(row.cells[column]) }
  claim if problems.is_empty() { are_unique(result) }

  var ids = List<Text>(), first_lines = Map<Text, Int>()
  for row in @rows {
    invariant if problems.is_empty() {
      are_unique(ids) and every it in ids { first_lines.has(it) }
    }

    id = unicode.trim(row.cells[column])
    ids.push(id)
    if id.is_empty() {
      problems.push(row.problem("the id is blank"))
    } else if first_lines.get(id) is some(line) {
      problems.push(row.problem("the id \"{id}\" is already on line {line}"))
    } else {
      first_lines[id] = row.line
    }
  }

  ids
}

pub fn Row.problem(self, message: Str) -> Problem { Problem { line: @line, message } }
