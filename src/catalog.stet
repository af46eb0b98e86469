// The rows of the files that the new catalog loads.
import ./effects { Effects }
import ./input { Records, Terms, id_separator }
import ./migration { Migration, migrate }
import ./references { Reference, cross_references }
import ./thesaurus { Subject }
import ./trees { Limit }

// The old catalog, and what becomes of it.
pub type Catalog {
  pub readonly terms: Terms,
  pub readonly records: Records,
  pub readonly moved: Migration,
  pub readonly effects: Effects,
}

pub fn Catalog.new(take terms: Terms, take records: Records, max_depth: Limit) -> Catalog {
  proved require every book in records.books { book.is_from(terms.thesaurus) }

  moved = migrate(terms.thesaurus, records.books, max_depth)
  effects = Effects.of(moved.tree, records.books, moved.new_tags)
  Catalog { terms, records, moved, effects }
}

// Each subject comes after its parent, so the catalog can load them in one pass.
pub fn tree_rows<E>(catalog: Catalog, add_row: fn([Text]) fails E) {
  terms = catalog.terms
  tree = catalog.moved.tree
  add_row(["id", "name", "parent", "depth"])
  survivors = terms.thesaurus.subjects().filter(subject => tree.survives(subject))
  var children = List.filled(terms.ids.size, List<Subject>()), pending = List<Subject>()
  for subject in reverse survivors {
    if tree.parents[subject] is some(parent) {
      children[parent].push(subject)
    } else {
      pending.push(subject)
    }
  }

  while pending.pop() is some(subject) {
    parent = if tree.parents[subject] is some(above) { terms.ids[above] } else { "" }
    add_row([terms.ids[subject], terms.names[subject], parent, "{tree.depths[subject]}"])
    pending.extend(children[subject])
  }
}

pub fn book_rows<E>(catalog: Catalog, add_row: fn([Text]) fails E) {
  add_row(catalog.records.sheet.header.cells)
  for at, row in catalog.records.sheet.rows {
    var cells = copy row.cells
    tags = catalog.moved.new_tags[at].map(tag => catalog.terms.ids[tag])
    cells[catalog.records.subjects_column] = tags.join(id_separator)
    add_row(cells)
  }
}

pub fn reference_rows<E>(catalog: Catalog, add_row: fn([Text]) fails E) {
  terms = catalog.terms
  add_row(["from", "from_name", "kind", "to", "to_name"])
  for Reference { from, kind, to } in cross_references(terms.thesaurus, catalog.moved.tree) {
    add_row([terms.ids[from], terms.names[from], kind.words, terms.ids[to], terms.names[to]])
  }
}
