// Saves the results, as a folder that appears whole or not at all.
import csv
import file_details
import file_trees
import io
import system
import unix { FileInfo }
import ./catalog { Catalog }
import ./reports
import ./rows {
  book_row, freeze_header, freeze_rows, reference_rows, references_header, tree_header, tree_rows,
}
import ./separators { Separator, all_read_back }

// A report is opened in a spreadsheet, so its cells are escaped to keep them from running as
// formulas. The other files are loaded by the catalog or a later run, and have to be exact.
table OutputFile   | is_report: Bool {
  tree             | false
  cross_references | false
  books            | false
  freeze           | false
  browsing         | true
  lost_routes      | true
  loops            | true
}

const chunk_bytes = 1 << 16

// Fails as `save` would if the name is taken, or its parent is missing. It only looks, so the
// folder may still be taken before `save`, which checks again.
pub fn check_folder(folder: Path) {
  // The limits don't list the parent, so it can't be looked at by its own name.
  if FileInfo.open_parent(folder, :read) is :failed(reason) { fail reason.error() }
  taken = is_taken(folder) catch e { fail e.error() }
  if taken { fail system.FsError.exists.error() }
}

fn is_taken(folder: Path) -> Bool {
  found = file_details.metadata(folder, follow: false) else return false
  found.kind != :folder or not io.list_names(folder).is_empty()
}

// It never replaces a folder that has anything in it, so it can't overwrite an input.
pub fn save(catalog: Catalog, separator: Separator, folder: Path) {
  proved require all_read_back(catalog, separator)

  options = system.TreeOptions {
    max_total_bytes: system.no_limit,
    mode: 0o666,
    allow_empty_target: true,
  }

  file_trees.save_tree_with(folder, options, (edit writer) => {
    for file in OutputFile.all {
      writer.add_file("{file.name}.csv", fill: add => file.write(catalog, separator, add))
    }
  })
}

fn OutputFile.write<E>(self, catalog: Catalog, separator: Separator, add: fn([u8]) fails E) {
  proved require all_read_back(catalog, separator)

  // Each file that's loaded gets its header and then all of its rows, unescaped.
  claim before csv.Writer.write_row(writer, cells) {
    done = csv.Writer.write_row.calls.size
    match self {
      :tree =>
        not writer.escapes_formulas() and ([tree_header] + tree_rows(catalog)).get(done) == cells
      :cross_references => not writer.escapes_formulas()
        and ([references_header] + reference_rows(catalog)).get(done) == cells
      :books => not writer.escapes_formulas()
        and done <= catalog.records.books.size
        and if done == 0 {
          cells == catalog.records.sheet.header.cells
        } else {
          cells == book_row(catalog, done - 1, separator)
        }
      :freeze => not writer.escapes_formulas()
        and ([freeze_header] + freeze_rows(catalog)).get(done) == cells
      else => true
    }
  }

  claim if succeeds {
    written = csv.Writer.write_row.calls.size - 1
    match self {
      :tree => written == tree_rows(catalog).size
      :cross_references => written == reference_rows(catalog).size
      :books => written == catalog.records.sheet.rows.size
      :freeze => written == freeze_rows(catalog).size
      else => true
    }
  }

  var sheet = if @is_report {
    csv.Writer.for_people(',', line_ending: :lf)
  } else {
    csv.Writer.for_programs(',', line_ending: :lf)
  }

  @add_rows(catalog, separator, cells => {
    sheet.write_row(cells)
    if sheet.pending_bytes() >= chunk_bytes { add(sheet.take_text()) }
  })

  add(sheet.take_text())
}

// Each file passes on its header, and then its rows.
fn OutputFile.add_rows<E>(
  self,
  catalog: Catalog,
  separator: Separator,
  add_row: fn([Text]) fails E,
) {
  proved require all_read_back(catalog, separator)

  match self {
    :tree => rows.tree_file(catalog, add_row)
    :cross_references => rows.references_file(catalog, add_row)
    :books => rows.books_file(catalog, separator, add_row)
    :freeze => rows.freeze_file(catalog, add_row)
    :browsing => reports.browsing_file(catalog, add_row)
    :lost_routes => reports.lost_routes_file(catalog, add_row)
    :loops => reports.loops_file(catalog, add_row)
  }
}
