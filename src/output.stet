// Saves the results, as a folder that appears whole or not at all.
import csv
import file_trees
import system
import ./catalog { Catalog, book_rows, reference_rows, tree_rows }

type OutputFile = tree | cross_references | books

const chunk_bytes = 1 << 16

// It never replaces a folder that has anything in it, so it can't overwrite an input.
pub fn save(catalog: Catalog, folder: Path) {
  options = system.TreeOptions {
    max_total_bytes: system.no_limit,
    mode: 0o666,
    allow_empty_target: true,
  }

  file_trees.save_tree_with(folder, options, (edit writer) => {
    for file in OutputFile.all {
      writer.add_file("{file.name}.csv", fill: add => file.write(catalog, add))
    }
  })
}

fn OutputFile.write<E>(self, catalog: Catalog, add: fn([u8]) fails E) {
  var sheet = csv.Writer.for_programs(',', line_ending: :lf)
  @rows(catalog, cells => {
    sheet.write_row(cells)
    if sheet.pending_bytes() >= chunk_bytes { add(sheet.take_text()) }
  })

  add(sheet.take_text())
}

fn OutputFile.rows<E>(self, catalog: Catalog, add_row: fn([Text]) fails E) {
  match self {
    :tree => tree_rows(catalog, add_row)
    :cross_references => reference_rows(catalog, add_row)
    :books => book_rows(catalog, add_row)
  }
}
