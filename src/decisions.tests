import ./input { read_terms }
import ./problems { problems_of }

// It's a, b, c, d from the top down. c is also under e, and a is under itself.
const web = "id,broader\na,a\nb,a\nc,b|e\nd,c\ne,\n"

fn decided(rows: Str, terms: Str = web) -> Decisions {
  read_decisions("action,id,broader\n{rows}", read_terms(terms))
}

test "a strike takes out just its link, and counts once" {
  decisions = decided(" STRIKE , c , b \nstrike,a,a\nStrike,c,b\n")
  expect decisions.strikes.size == 2
  expect decisions.mended.broader == [[], [0], [4], [2], []]
}

test "the columns may come in any order and among others, but none may be missing" {
  terms = read_terms(web)
  expect read_decisions("Broader,note,ID,note,action\nb,x,c,y,strike\n", terms).strikes.size == 1
  expect read_decisions(
    each("", "id,broader", "action,broader", "action,id"),
    terms,
  ) fails sheets.Invalid { .. }
}

test "every unknown action or id is listed, and every strike of a link that isn't there" {
  expect problems_of(
    () => decided("strike,c,a\ncut,x,B\nstrike,c,\n,,\nstrike,c,b|e\nstrike,b,c\n")
  )
    == [
      "2: the thesaurus has no link from \"c\" up to \"a\"",
      "3: there's no action \"cut\"",
      "3: the thesaurus has no subject \"x\"",
      "3: the thesaurus has no subject \"B\"",
      "4: the thesaurus has no link from \"c\" up to \"\"",
      "5: there's no action \"\"",
      "5: the thesaurus has no subject \"\"",
      "6: the thesaurus has no subject \"b|e\"",
      "7: the thesaurus has no link from \"b\" up to \"c\"",
    ]
}

test "a subject may be placed at the top or under any other above it, and a repeat counts once" {
  decisions = decided("place,d,a\n Place , c , \nplace,d,a\nplace,c,\nplace,b,a\n")
  expect decisions.places == Map.of_pairs([(u32(1), some(u32(0))), (2, none), (3, 0)])
}

test "a place under a subject that isn't above is refused, and so is one under itself" {
  expect problems_of(() => decided("place,b,e\nplace,c,d\nplace,a,a\n"))
    == ["2: \"e\" isn't above \"b\"", "3: \"d\" isn't above \"c\"", "4: \"a\" isn't above \"a\""]
}

test "what's above is judged after every strike, and before any place" {
  expect problems_of(() => decided("place,d,a\nstrike,c,b\n")) == ["2: \"a\" isn't above \"d\""]
  expect problems_of(() => decided("strike,c,b\nplace,c,b\n")) == ["3: \"b\" isn't above \"c\""]
  expect problems_of(() => decided("place,c,e\nplace,d,a\n")).is_empty()
}

test "a second, different place is refused" {
  expect problems_of(() => decided("place,c,b\nplace,c,e\nplace,c,b\nplace,c,\n")) == [
    "3: \"c\" already has another place, on line 2",
    "5: \"c\" already has another place, on line 2",
  ]
}

test "each place in a circle is listed once, and only if nothing else is wrong" {
  looped = "id,broader\na,b\nb,c\nc,a\nd,a\n"
  rows = "place,d,a\nplace,c,a\nplace,a,c\nplace,c,a\nplace,b,c\n"
  expect problems_of(() => decided(rows, looped))
    == ["3: \"c\" is in a circle of places", "4: \"a\" is in a circle of places"]
  expect problems_of(() => decided("{rows}cut,a,b\n", looped)) == ["7: there's no action \"cut\""]
}
