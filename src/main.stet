// subject-tree THESAURUS BOOKS --max-depth N --max-tags N --out FOLDER [--decisions FILE]
//   [--separator TEXT]
import cli
import error
import io
import system
import ./catalog { Catalog }
import ./decisions { Decisions, read_decisions }
import ./input
import ./output
import ./reports
import ./separators { Separator, refuse_misread_books }
import ./sheets { Invalid }
import ./trees { Limit }

const exit_invalid_input: u8 = 1
const exit_unreadable: u8 = 2
const exit_bad_option: u8 = 2
const exit_not_saved: u8 = 3

// Moves a thesaurus whose subjects have several parents into a strict tree, and retags its books.
// THESAURUS is a CSV file with the columns id, broader and perhaps name. BOOKS is one with the
// columns id, subjects and perhaps tag_limit. Put | between the ids in a cell.
data Options {
  thesaurus: cli.File,
  books: cli.File,
  max_depth: Limit,      // how many levels the tree may have, counting the top
  max_tags: Limit,       // how many tags a book may have, unless it has its own tag_limit
  out: cli.File,         // a new or empty folder for the results
  decisions: cli.File?,  // the editors' decisions, as CSV with the columns action, id and broader
  // what goes between a book's ids in the saved books.csv (default: |)
  separator: cli.AnyText?,
}

Options is cli.Cli {
  thesaurus as "THESAURUS",
  books as "BOOKS",
  out as "-o --out FOLDER",
  decisions as "--decisions FILE",
  separator as "--separator TEXT"
}

// A run's end, after the reason has been printed.
data Stopped { exit_code: u8 }

// Only the save changes the disk.
claim never uses files except [files.read, output.save]

fn main() -> u8 {
  options = cli.read<Options>("subject-tree", reject_repeats: true) catch e { return cli.report(e) }
  run(options) catch stopped { return stopped.exit_code }
  0
}

fn run(options: Options) {
  // No move is worked out for a folder that hasn't been checked.
  claim before Catalog.new(_, _, _, _) { output.check_folder returned _ }

  // Once the save has begun, nothing else can refuse the run.
  claim if fails and output.save called { output.save failed _ }

  separator = read_separator(options.separator?.text() else input.id_separator)
  terms = load(options.thesaurus, text => input.read_terms(text))
  var records = load(options.books, text => input.read_records(text, terms, options.max_tags))
  decided = if options.decisions is some(file) {
    load(file, text => read_decisions(text, terms))
  } else {
    Decisions.empty(terms.thesaurus)
  }

  output.check_folder(options.out.path()) catch e { fail not_saved(options.out, e) }

  decided.mend(edit records)
  catalog = Catalog(terms, records, decided, options.max_depth) catch invalid {
    fail refuse(options.decisions else panic("only a decision can be refused here"), invalid)
  }

  refuse_misread_books(catalog, separator) catch invalid {
    fail refuse(options.books, invalid, exit_bad_option)
  }

  output.save(catalog, separator, options.out.path()) catch e { fail not_saved(options.out, e) }

  for line in reports.summary(catalog, shows_decisions: options.decisions is not none) {
    Console.print(line)
  }
}

// An argument comes with some bytes escaped, and a separator has to be just as it was typed.
fn read_separator(argument: Str) -> Separator {
  if system.raw_name_bytes(argument).into_text() is some(typed)
      and Separator.of(typed) is some(separator) {
    return separator
  }

  complain("--separator has to be one line of UTF-8 text, and can't be empty")
  fail Stopped { exit_code: exit_bad_option }
}

fn load<T: Owned>(file: cli.File, parse: fn(Str) -> T fails Invalid) -> T {
  text = io.read_text(file.path()) catch e {
    complain("{e.unquoted()}")
    fail Stopped { exit_code: exit_unreadable }
  }

  parse(text) catch invalid { fail refuse(file, invalid) }
}

fn refuse(file: cli.File, invalid: Invalid, exit_code: u8 = exit_invalid_input) -> Stopped {
  for problem in invalid.problems { complain("{file.text()}:{problem.line}: {problem.message}") }
  Stopped { exit_code }
}

fn not_saved(folder: cli.File, reason: error.Error) -> Stopped {
  complain("can't save the results in {folder.text()}: {reason}")
  Stopped { exit_code: exit_not_saved }
}

fn complain(message: Str) { io.print_error("subject-tree: {message}") }
