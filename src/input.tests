import random
import ./problems { problems_of }

const web = "id,name,broader\nmt,\"Therapy, music\", mu | me||mu\nmu,Music,\n me ,Medicine,\n"

fn records_of(text: Str, terms: Str = web) -> Records { read_records(text, read_terms(terms), 3) }

test "a subject may come before its parents, and ids are trimmed" {
  terms = read_terms(web)
  expect terms.ids == ["mt", "mu", "me"]
  expect terms.names == ["Therapy, music", "Music", "Medicine"]
  expect terms.thesaurus.broader == [[1, 2], [], []]
}

test "a spreadsheet's export is read, and the id stands in for a missing name" {
  expect read_terms("\u{feff}Note, Broader ,ID\r\nx,,Música\r\n").names == ["Música"]
}

test "a book has its own limit, or else the usual one" {
  records = records_of("id,subjects,tag_limit\nb1,me|mt,\nb2,, 7\n")
  expect records.books.map(book => book.tags) == [[2, 0], []]
  expect records.books.map(book => book.tag_limit) == [3, 7]
}

test "all of a thesaurus's problems are listed, by line" {
  expect problems_of(() => read_terms("id,broader\na,A\na,\n ,a\nb|c,\n")) == [
    "2: the thesaurus has no subject \"A\"",
    "3: the id \"a\" is already on line 2",
    "4: the id is blank",
    "5: an id can't contain |",
  ]
}

test "all of the books' problems are listed, by line" {
  expect problems_of(() => records_of("id,subjects\nb1,art|mu\nb1,me\n"))
    == ["2: the thesaurus has no subject \"art\"", "3: the id \"b1\" is already on line 2"]
}

test "a bad tag limit is refused" {
  limit = each("0", "-1", "2.5", "few", "99999999999999999999")
  expect problems_of(() => records_of("id,subjects,tag_limit\nb1,mu,{limit}\n"))
    == ["2: tag_limit has to be a whole number, and at least 1"]
}

test "a file of the wrong shape is refused" {
  expect problems_of(() => read_terms("")) == ["1: there's no column called id"]
  expect problems_of(() => records_of("id,title\n")) == ["1: there's no column called subjects"]
  expect problems_of(() => read_terms("id,ID,broader\n")) == ["1: two columns are called id"]
  expect problems_of(() => read_terms("id,broader\na,\"b\n")) == ["2: a quote isn't closed"]
}

test "a damaged file is read or refused, with no panic" (position: u8, byte: u8) {
  var damaged = copy web.bytes
  damaged[Int(position) % damaged.size] = byte
  _ = problems_of(() => records_of("id,subjects\nb1,mt\n", terms: damaged.utf8_lossy()))
}

test "the columns that aren't used may share a name" {
  terms = read_terms("note,id,note,broader\nx,mu,y,\n")
  records = read_records("id,author,subjects,author\nb1,Ann,mu,Bo\n", terms, 3)
  expect records.sheet.header.cells == ["id", "author", "subjects", "author"]
  expect records.sheet.rows[0].cells == ["b1", "Ann", "mu", "Bo"]
}

test "a column that's used can't be repeated" {
  name = each("id", "subjects", "tag_limit")
  expect problems_of(() => records_of("id,subjects,tag_limit,{name}\n"))
    == ["1: two columns are called {name}"]
}

test "every row with the wrong number of cells is listed" {
  expect problems_of(() => read_terms("id,broader\na\nb,a\n\nc,a,b\nd,\"a\n")) == [
    "2: a row has a different number of cells than the header",
    "5: a row has a different number of cells than the header",
    "6: a quote isn't closed",
  ]
}

// Writes the letters in any case, with any spaces, hyphens and underscores around and among them.
fn any_spelling(edit rng: random.Rng, letters: Str) -> Text {
  gaps = ["", "", "", "", " ", "-", "_", "\u{a0}", " - ", "__"]
  var name: Text = gaps[rng.below(gaps.size)]
  for at in 0..letters.size {
    letter = letters[at..at + 1]
    name.add(if rng.below(2) == 0 { letter.upper_ascii() } else { letter })
    name.add(gaps[rng.below(gaps.size)])
  }

  name
}

test "a book's limit comes from the one column that spells taglimit, and no other" (seed: u64) {
  var rng = random.new(seed)
  (name, again) = (any_spelling(edit rng, "taglimit"), any_spelling(edit rng, "taglimit"))
  others = ["taglimits", "tag.limit", "limit", "maxtags", "limittag", "oldtaglimit"].map(
    letters => any_spelling(edit rng, letters)
  )
  for other in others {
    records = records_of("id,{other},subjects,{name}\nb1,2,mt,1\nb2,2,mt,\n")
    expect records.books.map(book => book.tag_limit) == [1, 3]
    expect records.sheet.header.cells == ["id", other, "subjects", name]
  }

  expect problems_of(() => records_of("id,{name},subjects,{again}\n"))
    == ["1: two columns are called tag_limit"]
}

test "no other column's name ignores hyphens, underscores or spaces inside it" {
  expect problems_of(() => records_of("id,sub-jects\n")) == ["1: there's no column called subjects"]
  expect problems_of(() => read_terms("i d,broader\n")) == ["1: there's no column called id"]
  expect read_terms("id,_id,na me,broader\nmu,x,Music,\n").names == ["mu"]
}
