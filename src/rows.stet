// The rows of the files that the new catalog loads, and of the one that a later run does.
import ./catalog { Catalog }
import ./decisions { Action }
import ./outline { outline }
import ./references { Reference, cross_references }
import ./separators { Separator, all_read_back, reads_back }
import ./thesaurus { Link, Subject }

pub const tree_header: List<Text> = ["id", "name", "parent", "depth"]

pub fn tree_file<E>(catalog: Catalog, add_row: fn([Text]) fails E) {
  add_row(tree_header)
  for row in tree_rows(catalog) { add_row(row) }
}

spec fn is_tree_row(catalog: Catalog, row: [Text], subject: Subject) -> Bool {
  tree = catalog.moved.tree
  [id, name, parent, depth] = row else return false
  tree.survives(subject)
    and id == catalog.terms.ids[subject]
    and name == catalog.terms.names[subject]
    and depth == signed_decimal(tree.depths[subject])
    and if tree.parents[subject] is some(above) {
      parent == catalog.terms.ids[above]
    } else {
      parent == ""
    }
}

// Whether there's a row for each survivor, and for nothing else.
spec fn are_tree_rows(catalog: Catalog, rows: [List<Text>]) -> Bool {
  (every row in rows {
    any subject: Subject { is_tree_row(catalog, row, subject) }
  })
    and every subject: Subject {
      not catalog.moved.tree.survives(subject)
        or any row in rows { is_tree_row(catalog, row, subject) }
    }
}

// The rows of tree.csv, below its header.
pub fn tree_rows(catalog: Catalog) -> List<List<Text>> {
  claim are_tree_rows(catalog, result)

  // No id has two rows.
  claim every at, row in result {
    every earlier in 0..at { result[earlier][0] != row[0] }
  }

  // A parent is on an earlier row, so the file has no loop, and loads in one pass.
  claim every at, row in result {
    row[2] == "" or any earlier in 0..at { result[earlier][0] == row[2] }
  }

  outline(catalog.moved.tree).map(subject => tree_row(catalog, subject))
}

fn tree_row(catalog: Catalog, subject: Subject) -> List<Text> {
  claim if catalog.moved.tree.survives(subject) { is_tree_row(catalog, result, subject) }

  (terms, tree) = (catalog.terms, catalog.moved.tree)
  parent = terms.id_or_blank(tree.parents[subject])
  [terms.ids[subject], terms.names[subject], parent, "{tree.depths[subject]}"]
}

pub const references_header: List<Text> = ["from", "from_name", "kind", "to", "to_name"]

pub fn references_file<E>(catalog: Catalog, add_row: fn([Text]) fails E) {
  add_row(references_header)
  for row in reference_rows(catalog) { add_row(row) }
}

spec fn is_reference_row(catalog: Catalog, row: [Text], reference: Reference) -> Bool {
  [from, from_name, kind, to, to_name] = row else return false
  reference.is_due(catalog.decisions.mended, catalog.moved.tree)
    and from == catalog.terms.ids[reference.from]
    and from_name == catalog.terms.names[reference.from]
    and kind == reference.kind.words
    and to == catalog.terms.ids[reference.to]
    and to_name == catalog.terms.names[reference.to]
}

// Whether there's a row for each reference that's due, and for nothing else.
spec fn are_reference_rows(catalog: Catalog, rows: [List<Text>]) -> Bool {
  (every row in rows {
    any reference: Reference { is_reference_row(catalog, row, reference) }
  })
    and every reference: Reference {
      not reference.is_due(catalog.decisions.mended, catalog.moved.tree)
        or any row in rows { is_reference_row(catalog, row, reference) }
    }
}

// The rows of cross_references.csv, below its header.
pub fn reference_rows(catalog: Catalog) -> List<List<Text>> {
  claim are_reference_rows(catalog, result)

  // No id has two "see" rows.
  claim every at, row in result {
    every earlier in 0..at {
      not (redirects(row, row[0]) and redirects(result[earlier], row[0]))
    }
  }

  cross_references(catalog.decisions.mended, catalog.moved.tree)
    .map(reference => reference_row(catalog, reference))
}

fn reference_row(catalog: Catalog, reference: Reference) -> List<Text> {
  claim if reference.is_due(catalog.decisions.mended, catalog.moved.tree) {
    is_reference_row(catalog, result, reference)
  }

  Reference { from, kind, to } = reference
  terms = catalog.terms
  [terms.ids[from], terms.names[from], kind.words, terms.ids[to], terms.names[to]]
}

spec fn redirects(row: [Text], id: Str) -> Bool {
  row.size == 5 and row[0] == id and row[2] == "see"
}

spec fn has_row(rows: [List<Text>], id: Str) -> Bool {
  any row in rows { row.size > 0 and row[0] == id }
}

// Every old id is either in tree.csv, or has a "see" row that names an id which is, and never both.
pub proof fn no_old_id_is_stranded(
  catalog: Catalog,
  subject: Subject,
  listed: [List<Text>],
  references: [List<Text>],
) {
  require subject < catalog.terms.ids.size
  require are_tree_rows(catalog, listed), are_reference_rows(catalog, references)

  spec id = catalog.terms.ids[subject]
  claim has_row(listed, id) != any row in references { redirects(row, id) }
  claim every row in references { has_row(listed, row[3]) }

  tree = catalog.moved.tree
  see = Reference { from: subject, kind: :see, to: tree.survivors[subject] }
  prove every it: Subject {
    if tree.survives(it) { has_row(listed, catalog.terms.ids[it]) }
  }

  prove has_row(listed, id) == tree.survives(subject)
  prove tree.survives(subject) or see.is_due(catalog.decisions.mended, tree)
}

pub fn books_file<E>(catalog: Catalog, separator: Separator, add_row: fn([Text]) fails E) {
  proved require all_read_back(catalog, separator)

  add_row(catalog.records.sheet.header.cells)
  for at in 0..catalog.records.books.size { add_row(book_row(catalog, at, separator)) }
}

// A book's row of books.csv.
pub fn book_row(catalog: Catalog, at: Size, separator: Separator) -> List<Text> {
  proved require all_read_back(catalog, separator)

  // It's the row that was read, with the book's new tags as its subjects.
  spec read_cells = catalog.records.sheet.rows[at].cells
  claim result.size == read_cells.size and every column, cell in result {
    column == catalog.records.subjects_column or cell == read_cells[column]
  }

  claim reads_back(catalog, at, result[catalog.records.subjects_column], separator)

  var cells = copy catalog.records.sheet.rows[at].cells
  cells[catalog.records.subjects_column] = catalog.tag_ids(at).join(separator)
  cells
}

pub const freeze_header: List<Text> = ["action", "id", "broader", "name"]

pub fn freeze_file<E>(catalog: Catalog, add_row: fn([Text]) fails E) {
  add_row(freeze_header)
  for row in freeze_rows(catalog) { add_row(row) }
}

spec fn is_freeze_row(
  catalog: Catalog,
  row: [Text],
  action: Str,
  subject: Subject,
  parent: Subject?,
) -> Bool {
  [word, id, broader, name] = row else return false
  word == action
    and catalog.terms.ids.get(subject) == id
    and catalog.terms.names.get(subject) == name
    and if parent is some(above) { catalog.terms.ids.get(above) == broader } else { broader == "" }
}

spec fn is_strike_row(catalog: Catalog, row: [Text], link: Link) -> Bool {
  catalog.decisions.strikes.has(link)
    and catalog.terms.thesaurus.has_link(link.subject, link.parent)
    and is_freeze_row(catalog, row, "strike", link.subject, link.parent)
}

spec fn is_place_row(catalog: Catalog, row: [Text], subject: Subject) -> Bool {
  catalog.moved.tree.survives(subject)
    and is_freeze_row(catalog, row, "place", subject, catalog.moved.tree.parents[subject])
}

// The rows of freeze.csv, below its header. They're the decisions that would give this tree again.
pub fn freeze_rows(catalog: Catalog) -> List<List<Text>> {
  claim every row in result {
    (any link: Link { is_strike_row(catalog, row, link) })
      or any subject: Subject { is_place_row(catalog, row, subject) }
  }

  claim every link in catalog.decisions.strikes {
    not catalog.terms.thesaurus.has_link(link.subject, link.parent)
      or any row in result { is_strike_row(catalog, row, link) }
  }

  claim every subject: Subject {
    not catalog.moved.tree.survives(subject)
      or any row in result { is_place_row(catalog, row, subject) }
  }

  (terms, tree) = (catalog.terms, catalog.moved.tree)
  struck = terms.thesaurus.links().filter(link => catalog.decisions.strikes.has(link))
  struck.map(link => decision_row(catalog, :strike, link.subject, link.parent))
    + outline(tree).map(it => decision_row(catalog, :place, it, tree.parents[it]))
}

fn decision_row(
  catalog: Catalog,
  action: Action,
  subject: Subject,
  parent: Subject?,
) -> List<Text> {
  claim is_freeze_row(catalog, result, action.name, subject, parent)

  terms = catalog.terms
  [action.name, terms.ids[subject], terms.id_or_blank(parent), terms.names[subject]]
}
