// Helpers for the tests that run the real main on a simulated machine.
import shlex
import system
import server/scenarios { write_file }
import ./main as tool

const sample_web = "id,broader\ndrums,mt\nmt,music|medicine\nmusic,\nmedicine,\n"
pub const sample_books = "title,subjects,id\n\"=Beat, \"\"heal\"\"\",drums,b1\nNotes,music,b2\n"

// The machine starts with the samples, which a test may write over.
pub fn with_tool(scene: fn()) {
  scenarios.run(
    tool.main,
    autostart: false,
    files: [("web.csv", sample_web), ("books.csv", sample_books)],
    scene,
  )
}

// Returns a command line. A test names just the parts that it's about.
pub fn command(
  thesaurus: Str = "web.csv",
  books: Str = "books.csv",
  max_depth: Int = 2,
  max_tags: Int = 2,
  out: Str = "new",
  decisions: Str? = none,
  separator: Str? = none,
) -> Text {
  var line = "{thesaurus} {books} --max-depth {max_depth} --max-tags {max_tags} --out {out}"
  if decisions is some(file) { line.add(" --decisions {file}") }
  if separator is some(text) {
    line.add(" --separator {shlex.quote(system.decode_file_name(text))}")
  }

  line
}

pub fn write_decisions(rows: Str) { write_file("d.csv", "action,id,broader\n{rows}") }
