// The rows of the files that the new catalog loads.
import ./effects { Effects }
import ./input { Records, Terms, id_separator }
import ./migration { Migration, migrate }
import ./outline { outline }
import ./references { Reference, cross_references }
import ./thesaurus { Subject }
import ./trees { Limit }

// The old catalog, and what becomes of it.
pub type Catalog {
  pub readonly terms: Terms,
  pub readonly records: Records,
  pub readonly moved: Migration,
  pub readonly effects: Effects,
}
  // What's written is what `migrate` made of the input, so all of its claims apply.
  claim every book in @records.books { book.is_from(@terms.thesaurus) }
  claim identical(@moved, migrate(@terms.thesaurus, @records.books, @moved.tree.max_depth))
  claim @moved.tree.parents.size == @terms.ids.size

pub fn Catalog.new(take terms: Terms, take records: Records, max_depth: Limit) -> Catalog {
  proved require every book in records.books { book.is_from(terms.thesaurus) }
  claim identical(result.terms, old terms) and identical(result.records, old records)
  claim result.moved.tree.max_depth == max_depth

  moved = migrate(terms.thesaurus, records.books, max_depth)
  effects = Effects.of(moved.tree, records.books, moved.new_tags)
  Catalog { terms, records, moved, effects }
}

spec fn Catalog.is_tree_row(self, row: [Text], subject: Subject) -> Bool {
  tree = @moved.tree
  [id, name, parent, depth] = row else return false
  tree.survives(subject)
    and id == @terms.ids[subject]
    and name == @terms.names[subject]
    and depth == signed_decimal(tree.depths[subject])
    and if tree.parents[subject] is some(above) {
      parent == @terms.ids[above]
    } else {
      parent == ""
    }
}

// The rows of tree.csv, below its header.
pub fn Catalog.tree_rows(self) -> List<List<Text>> {
  // There's a row for each survivor and for nothing else, and no id has two.
  claim every row in result {
    any subject: Subject { @is_tree_row(row, subject) }
  }

  claim every subject: Subject {
    if @moved.tree.survives(subject) {
      any row in result { @is_tree_row(row, subject) }
    }
  }

  claim every at, row in result {
    every earlier in 0..at { result[earlier][0] != row[0] }
  }

  // A parent is on an earlier row, so the file has no loop, and loads in one pass.
  claim every at, row in result {
    row[2] == "" or any earlier in 0..at { result[earlier][0] == row[2] }
  }

  outline(@moved.tree).map(subject => @tree_row(subject))
}

fn Catalog.tree_row(self, subject: Subject) -> List<Text> {
  claim if @moved.tree.survives(subject) { @is_tree_row(result, subject) }

  parent = if @moved.tree.parents[subject] is some(above) { @terms.ids[above] } else { "" }
  [@terms.ids[subject], @terms.names[subject], parent, "{@moved.tree.depths[subject]}"]
}

pub fn book_rows<E>(catalog: Catalog, add_row: fn([Text]) fails E) {
  add_row(catalog.records.sheet.header.cells)
  for at, row in catalog.records.sheet.rows {
    var cells = copy row.cells
    tags = catalog.moved.new_tags[at].map(tag => catalog.terms.ids[tag])
    cells[catalog.records.subjects_column] = tags.join(id_separator)
    add_row(cells)
  }
}

pub fn reference_rows<E>(catalog: Catalog, add_row: fn([Text]) fails E) {
  terms = catalog.terms
  add_row(["from", "from_name", "kind", "to", "to_name"])
  for Reference { from, kind, to } in cross_references(terms.thesaurus, catalog.moved.tree) {
    add_row([terms.ids[from], terms.names[from], kind.words, terms.ids[to], terms.names[to]])
  }
}
