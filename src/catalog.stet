// The rows of the files that the new catalog loads, and of the one that a later run does.
import ./decisions { Action, Decisions }
import ./effects { Effects }
import ./input { Records, Terms }
import ./migration { Migration, migrate }
import ./outline { outline }
import ./references { Reference, cross_references }
import ./separators { Separator, all_read_back, reads_back }
import ./thesaurus { Link, Subject, places_add_no_route, routes_are_above_tags }
import ./trees { Limit }

// The old catalog, and what becomes of it.
pub type Catalog {
  pub readonly terms: Terms,
  pub readonly records: Records,  // Its books have only the routes that need no struck link.
  pub readonly decisions: Decisions,
  pub readonly moved: Migration,
  pub readonly effects: Effects,
}
  claim @moved.tree.parents.size == @terms.ids.size == @decisions.mended.size()
  claim @moved.new_tags.size == @records.books.size
  claim every tags in @moved.new_tags {
    every tag in tags { @moved.tree.survives(tag) }
  }
  // Each placed subject is in the tree, with just the parent that it was given.
  claim every subject, place in @decisions.places {
    @moved.tree.survives(subject) and @moved.tree.parents[subject] == place
  }

// Fails if a placed subject would be over the depth limit.
pub fn Catalog.new(
  take terms: Terms,
  take records: Records,
  take decisions: Decisions,
  max_depth: Limit,
) -> Catalog {
  proved require every book in records.books { book.is_from(decisions.mended) }
  proved require decisions.are_for(terms.thesaurus)
  claim if (old decisions).places.is_empty() { succeeds }
  claim if succeeds {
    identical(result.terms, old terms)
      and identical(result.records, old records)
      and identical(result.decisions, old decisions)
  }

  // The rows are made from what `migrate` returned, so all of its claims apply to them.
  claim if succeeds {
    links = result.decisions.mended.with_places(result.decisions.places)
    identical(result.moved, migrate(links, result.records.books, max_depth))
  }

  // Browsing finds a book only where it did before, by links that weren't struck.
  claim if succeeds {
    every at, book in result.records.books {
      every subject: Subject {
        if result.moved.tree.finds(subject, result.moved.new_tags[at]) {
          any tag in book.tags { result.decisions.mended.is_within(tag, subject) }
        }
      }
    }
  }

  placed = decisions.mended.with_places(decisions.places)
  prove every book in records.books { book.fits(placed) } by {
    places_add_no_route(decisions.mended, decisions.places, placed, book.routes)
  }

  prove every book in records.books {
    every subject: Subject {
      if book.routes.has(subject) {
        any tag in book.tags { decisions.mended.is_within(tag, subject) }
      }
    }
  } by {
    routes_are_above_tags(decisions.mended, book.tags, book.routes, subject)
  }

  moved = migrate(placed, records.books, max_depth)
  decisions.refuse_folded_places(terms, moved.tree)
  effects = Effects.of(moved.tree, records.books, moved.new_tags, book => {
    decisions.given_routes(terms.thesaurus, book)
  })

  Catalog { terms, records, decisions, moved, effects }
}

// The ids of a book's new tags.
pub fn Catalog.tag_ids(self, at: Size) -> List<Str> {
  @moved.new_tags[at].map(tag => @terms.ids[tag][..])
}

spec fn Catalog.is_tree_row(self, row: [Text], subject: Subject) -> Bool {
  tree = @moved.tree
  [id, name, parent, depth] = row else return false
  tree.survives(subject)
    and id == @terms.ids[subject]
    and name == @terms.names[subject]
    and depth == signed_decimal(tree.depths[subject])
    and if tree.parents[subject] is some(above) {
      parent == @terms.ids[above]
    } else {
      parent == ""
    }
}

// Whether there's a row for each survivor, and for nothing else.
spec fn Catalog.are_tree_rows(self, rows: [List<Text>]) -> Bool {
  (every row in rows {
    any subject: Subject { @is_tree_row(row, subject) }
  })
    and every subject: Subject {
      not @moved.tree.survives(subject) or any row in rows { @is_tree_row(row, subject) }
    }
}

// The rows of tree.csv, below its header.
pub fn Catalog.tree_rows(self) -> List<List<Text>> {
  claim @are_tree_rows(result)

  // No id has two rows.
  claim every at, row in result {
    every earlier in 0..at { result[earlier][0] != row[0] }
  }

  // A parent is on an earlier row, so the file has no loop, and loads in one pass.
  claim every at, row in result {
    row[2] == "" or any earlier in 0..at { result[earlier][0] == row[2] }
  }

  outline(@moved.tree).map(subject => @tree_row(subject))
}

fn Catalog.tree_row(self, subject: Subject) -> List<Text> {
  claim if @moved.tree.survives(subject) { @is_tree_row(result, subject) }

  parent = @terms.id_or_blank(@moved.tree.parents[subject])
  [@terms.ids[subject], @terms.names[subject], parent, "{@moved.tree.depths[subject]}"]
}

spec fn Catalog.is_freeze_row(
  self,
  row: [Text],
  action: Str,
  subject: Subject,
  parent: Subject?,
) -> Bool {
  [word, id, broader, name] = row else return false
  word == action
    and @terms.ids.get(subject) == id
    and @terms.names.get(subject) == name
    and if parent is some(above) { @terms.ids.get(above) == broader } else { broader == "" }
}

spec fn Catalog.is_strike_row(self, row: [Text], link: Link) -> Bool {
  @decisions.strikes.has(link)
    and @terms.thesaurus.has_link(link.subject, link.parent)
    and @is_freeze_row(row, "strike", link.subject, link.parent)
}

spec fn Catalog.is_place_row(self, row: [Text], subject: Subject) -> Bool {
  @moved.tree.survives(subject)
    and @is_freeze_row(row, "place", subject, @moved.tree.parents[subject])
}

// The rows of freeze.csv, below its header. They're the decisions that would give this tree again.
pub fn Catalog.freeze_rows(self) -> List<List<Text>> {
  claim every row in result {
    (any link: Link { @is_strike_row(row, link) })
      or any subject: Subject { @is_place_row(row, subject) }
  }

  claim every link in @decisions.strikes {
    not @terms.thesaurus.has_link(link.subject, link.parent)
      or any row in result { @is_strike_row(row, link) }
  }

  claim every subject: Subject {
    not @moved.tree.survives(subject) or any row in result { @is_place_row(row, subject) }
  }

  struck = @terms.thesaurus.links().filter(link => @decisions.strikes.has(link))
  struck.map(link => @decision_row(:strike, link.subject, link.parent))
    + outline(@moved.tree).map(it => @decision_row(:place, it, @moved.tree.parents[it]))
}

fn Catalog.decision_row(self, action: Action, subject: Subject, parent: Subject?) -> List<Text> {
  claim @is_freeze_row(result, action.name, subject, parent)

  [action.name, @terms.ids[subject], @terms.id_or_blank(parent), @terms.names[subject]]
}

// A book's row of books.csv.
pub fn Catalog.book_row(self, at: Size, separator: Separator) -> List<Text> {
  proved require all_read_back(self, separator)

  // It's the row that was read, with the book's new tags as its subjects.
  spec read_cells = @records.sheet.rows[at].cells
  claim result.size == read_cells.size and every column, cell in result {
    column == @records.subjects_column or cell == read_cells[column]
  }

  claim reads_back(self, at, result[@records.subjects_column], separator)

  var cells = copy @records.sheet.rows[at].cells
  cells[@records.subjects_column] = @tag_ids(at).join(separator)
  cells
}

spec fn Catalog.is_reference_row(self, row: [Text], reference: Reference) -> Bool {
  [from, from_name, kind, to, to_name] = row else return false
  reference.is_due(@decisions.mended, @moved.tree)
    and from == @terms.ids[reference.from]
    and from_name == @terms.names[reference.from]
    and kind == reference.kind.words
    and to == @terms.ids[reference.to]
    and to_name == @terms.names[reference.to]
}

// Whether there's a row for each reference that's due, and for nothing else.
spec fn Catalog.are_reference_rows(self, rows: [List<Text>]) -> Bool {
  (every row in rows {
    any reference: Reference { @is_reference_row(row, reference) }
  })
    and every reference: Reference {
      not reference.is_due(@decisions.mended, @moved.tree)
        or any row in rows { @is_reference_row(row, reference) }
    }
}

// The rows of cross_references.csv, below its header.
pub fn Catalog.reference_rows(self) -> List<List<Text>> {
  claim @are_reference_rows(result)

  // No id has two "see" rows.
  claim every at, row in result {
    every earlier in 0..at {
      not (redirects(row, row[0]) and redirects(result[earlier], row[0]))
    }
  }

  cross_references(@decisions.mended, @moved.tree).map(reference => @reference_row(reference))
}

fn Catalog.reference_row(self, reference: Reference) -> List<Text> {
  claim if reference.is_due(@decisions.mended, @moved.tree) { @is_reference_row(result, reference) }

  Reference { from, kind, to } = reference
  [@terms.ids[from], @terms.names[from], kind.words, @terms.ids[to], @terms.names[to]]
}

spec fn redirects(row: [Text], id: Str) -> Bool {
  row.size == 5 and row[0] == id and row[2] == "see"
}

spec fn has_row(rows: [List<Text>], id: Str) -> Bool {
  any row in rows { row.size > 0 and row[0] == id }
}

// Every old id is either in tree.csv, or has a "see" row that names an id which is, and never both.
pub proof fn no_old_id_is_stranded(
  catalog: Catalog,
  subject: Subject,
  listed: [List<Text>],
  references: [List<Text>],
) {
  require subject < catalog.terms.ids.size
  require catalog.are_tree_rows(listed), catalog.are_reference_rows(references)

  spec id = catalog.terms.ids[subject]
  claim has_row(listed, id) != any row in references { redirects(row, id) }
  claim every row in references { has_row(listed, row[3]) }

  tree = catalog.moved.tree
  see = Reference { from: subject, kind: :see, to: tree.survivors[subject] }
  prove every it: Subject {
    if tree.survives(it) { has_row(listed, catalog.terms.ids[it]) }
  }

  prove has_row(listed, id) == tree.survives(subject)
  prove tree.survives(subject) or see.is_due(catalog.decisions.mended, tree)
}
