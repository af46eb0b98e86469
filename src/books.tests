const music: Subject = 0
const medicine: Subject = 1
const therapy: Subject = 2
const music_therapy: Subject = 3
const drumming: Subject = 4
const play: Subject = 5

// Music therapy was under play, therapy and music, and is now under music alone.
fn retagged(tags: [Subject], tag_limit: Limit, max_depth: Limit = 9) -> List<Subject> {
  web = Thesaurus([[], [], [medicine], [play, therapy, music], [music_therapy], []])
  tree = Tree([none, none, medicine, music, music_therapy, none], max_depth)
  Book(web, tags, tag_limit).new_tags(tree)
}

test "a book that loses nothing keeps its tags, in order and once each" {
  expect retagged([medicine, music, therapy, music], 9) == [medicine, music, therapy]
  expect retagged([], 1).is_empty()
}

test "a tag is added for each branch that was cut off" {
  expect retagged([drumming], 3) == [drumming, play, therapy]
}

test "a folded tag becomes its survivor" {
  expect retagged([drumming, music_therapy], 9, max_depth: 2) == [music_therapy, play, therapy]
  expect retagged([drumming], 9, max_depth: 1) == [music, play, medicine]
}

test "an implied tag is given up only to save a route" {
  expect retagged([music, drumming], 4) == [music, drumming, play, therapy]
  expect retagged([music, drumming], 3) == [drumming, play, therapy]
}

test "at the limit, the added tag is the one that keeps the most routes" {
  expect retagged([drumming], 2) == [drumming, therapy]
}

test "at the limit, the book's own subjects come before any number of routes" {
  expect retagged([play, drumming], 2) == [play, drumming]
}

test "a book that came with too many tags is cut to its limit" {
  expect retagged([play, therapy, drumming], 2) == [therapy, drumming]
}
