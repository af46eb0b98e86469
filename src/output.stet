// Saves the results, as a folder that appears whole or not at all.
import csv
import file_details
import file_trees
import io
import system
import unix { FileInfo }
import ./catalog { Catalog }
import ./reports { browsing_rows, loop_rows, loss_rows }
import ./rows { book_row, freeze_rows, reference_rows, tree_rows }
import ./separators { Separator, all_read_back }

// A report is opened in a spreadsheet, so its cells are escaped to keep them from running as
// formulas. The other files are loaded by the catalog or a later run, and have to be exact.
table OutputFile   | is_report: Bool {
  tree             | false
  cross_references | false
  books            | false
  freeze           | false
  browsing         | true
  lost_routes      | true
  loops            | true
}

const tree_header: List<Text> = ["id", "name", "parent", "depth"]
const references_header: List<Text> = ["from", "from_name", "kind", "to", "to_name"]
const freeze_header: List<Text> = ["action", "id", "broader", "name"]
const chunk_bytes = 1 << 16

// Fails as `save` would if the name is taken, or its parent is missing. It only looks, so the
// folder may still be taken before `save`, which checks again.
pub fn check_folder(folder: Path) {
  // The limits don't list the parent, so it can't be looked at by its own name.
  if FileInfo.open_parent(folder, :read) is :failed(reason) { fail reason.error() }
  taken = is_taken(folder) catch e { fail e.error() }
  if taken { fail system.FsError.exists.error() }
}

fn is_taken(folder: Path) -> Bool {
  found = file_details.metadata(folder, follow: false) else return false
  found.kind != :folder or not io.list_names(folder).is_empty()
}

// It never replaces a folder that has anything in it, so it can't overwrite an input.
pub fn save(catalog: Catalog, separator: Separator, folder: Path) {
  proved require all_read_back(catalog, separator)

  options = system.TreeOptions {
    max_total_bytes: system.no_limit,
    mode: 0o666,
    allow_empty_target: true,
  }

  file_trees.save_tree_with(folder, options, (edit writer) => {
    for file in OutputFile.all {
      writer.add_file("{file.name}.csv", fill: add => file.write(catalog, separator, add))
    }
  })
}

fn OutputFile.write<E>(self, catalog: Catalog, separator: Separator, add: fn([u8]) fails E) {
  proved require all_read_back(catalog, separator)

  // Each file that's loaded gets its header and then all of its rows, unescaped.
  claim before csv.Writer.write_row(writer, cells) {
    done = csv.Writer.write_row.calls.size
    match self {
      :tree =>
        not writer.escapes_formulas() and ([tree_header] + tree_rows(catalog)).get(done) == cells
      :cross_references => not writer.escapes_formulas()
        and ([references_header] + reference_rows(catalog)).get(done) == cells
      :books => not writer.escapes_formulas()
        and done <= catalog.records.books.size
        and if done == 0 {
          cells == catalog.records.sheet.header.cells
        } else {
          cells == book_row(catalog, done - 1, separator)
        }
      :freeze => not writer.escapes_formulas()
        and ([freeze_header] + freeze_rows(catalog)).get(done) == cells
      else => true
    }
  }

  claim if succeeds {
    rows = csv.Writer.write_row.calls.size - 1
    match self {
      :tree => rows == tree_rows(catalog).size
      :cross_references => rows == reference_rows(catalog).size
      :books => rows == catalog.records.sheet.rows.size
      :freeze => rows == freeze_rows(catalog).size
      else => true
    }
  }

  var sheet = if @is_report {
    csv.Writer.for_people(',', line_ending: :lf)
  } else {
    csv.Writer.for_programs(',', line_ending: :lf)
  }

  @rows(catalog, separator, cells => {
    sheet.write_row(cells)
    if sheet.pending_bytes() >= chunk_bytes { add(sheet.take_text()) }
  })

  add(sheet.take_text())
}

fn OutputFile.rows<E>(self, catalog: Catalog, separator: Separator, add_row: fn([Text]) fails E) {
  proved require all_read_back(catalog, separator)

  match self {
    :tree => {
      add_row(tree_header)
      for row in tree_rows(catalog) { add_row(row) }
    }
    :cross_references => {
      add_row(references_header)
      for row in reference_rows(catalog) { add_row(row) }
    }
    :books => {
      add_row(catalog.records.sheet.header.cells)
      for at in 0..catalog.records.books.size { add_row(book_row(catalog, at, separator)) }
    }
    :freeze => {
      add_row(freeze_header)
      for row in freeze_rows(catalog) { add_row(row) }
    }
    :browsing => browsing_rows(catalog, add_row)
    :lost_routes => loss_rows(catalog, add_row)
    :loops => loop_rows(catalog, add_row)
  }
}
