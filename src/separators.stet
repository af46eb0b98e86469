// The rule for --separator: the new catalog has to read back just the ids that were put in a cell.
import ./catalog { Catalog }
import ./input { id_separator }
import ./sheets { Invalid, Problem }

// What goes between a book's ids in books.csv.
pub type Separator = Text where not it.is_empty() and not it.has('\n') and not it.has('\r')

// Whether a loader finds just the ids of the book's new tags in this cell, in order. It may split
// at the whole separator, or else at a bare ; or , and then trim the spaces around that.
pub spec fn reads_back(catalog: Catalog, at: Int, cell: [u8], separator: Separator) -> Bool {
  tags = catalog.moved.new_tags[at]
  if tags.is_empty() { return cell.is_empty() }
  (ids, mark) = (cell.text_parts(separator), separator.trim_chars(" "))
  ids.size == tags.size
    and (every position, tag in tags {
      catalog.moved.tree.survives(tag) and ids[position] == catalog.terms.ids[tag]
    })
    and if mark == ";" or mark == "," {
      every tag in tags { not catalog.terms.ids[tag].contains(mark) }
    }
}

// The book's subjects cell, as it would be saved.
spec fn cell_of(catalog: Catalog, at: Int, separator: Separator) -> [u8] {
  catalog.moved.new_tags[at].map(tag => catalog.terms.ids[tag]).join(separator)
}

pub spec fn all_read_back(catalog: Catalog, separator: Separator) -> Bool {
  every at in 0..catalog.records.books.size {
    reads_back(catalog, at, cell_of(catalog, at, separator), separator)
  }
}

// Whether a loader would find other ids in the book's cell than were put there. That happens if one
// holds the separator or its bare ; or , or else runs into it, as when "a:" comes before "::".
fn is_misread(catalog: Catalog, at: Size, separator: Separator) -> Bool {
  claim result != reads_back(catalog, at, cell_of(catalog, at, separator), separator)
  claim if separator == "|" { not result }

  (ids, mark) = (catalog.tag_ids(at), separator.trim_chars(" "))
  if (mark == ";" or mark == ",") and ids.any(id => id.contains(mark)) { return true }
  not ids.is_empty() and ids.join(separator).split_text(separator) != ids
}

// Fails with a problem for each misread book, at its line of the books file.
pub fn refuse_misread_books(catalog: Catalog, separator: Separator) {
  claim succeeds == all_read_back(catalog, separator)
  claim if separator == "|" { succeeds }

  var misread = List<Size>()
  for at in 0..catalog.records.books.size {
    if is_misread(catalog, at, separator) { misread.push(at) }
  }

  // Just the books that wouldn't read back are listed.
  prove every at in 0..catalog.records.books.size {
    misread.has(at) != reads_back(catalog, at, cell_of(catalog, at, separator), separator)
  }

  if misread.is_empty() { return }
  fail Invalid { problems: misread.map(at => split_id_problem(catalog, at, separator)) }
}

fn split_id_problem(catalog: Catalog, at: Size, separator: Separator) -> Problem {
  (row, ids) = (catalog.records.sheet.rows[at], catalog.tag_ids(at).join(id_separator))
  row.problem("--separator \"{separator}\" would split an id in \"{ids}\"")
}
