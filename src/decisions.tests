import ./input { read_terms }

// It's a, b, c, d from the top down. c is also under e, and a is under itself.
const web = "id,broader\na,a\nb,a\nc,b|e\nd,c\ne,\n"

fn decided(rows: Str) -> Decisions { read_decisions("action,id,broader\n{rows}", read_terms(web)) }

fn problems_of(rows: Str) -> List<Text> {
  _ = decided(rows) catch e {
    return e.problems.map(problem => "{problem.line}: {problem.message}")
  }

  []
}

test "a strike takes out just its link, and counts once" {
  decisions = decided(" STRIKE , c , b \nstrike,a,a\nStrike,c,b\n")
  expect decisions.strikes.size == 2
  expect decisions.mended.broader == [[], [0], [4], [2], []]
}

test "the columns may come in any order and among others, but none may be missing" {
  terms = read_terms(web)
  expect read_decisions("Broader,note,ID,note,action\nb,x,c,y,strike\n", terms).strikes.size == 1
  expect read_decisions(
    each("", "id,broader", "action,broader", "action,id"),
    terms,
  ) fails input.Invalid { .. }
}

test "every unknown action or id is listed, and every strike of a link that isn't there" {
  expect problems_of("strike,c,a\ncut,x,B\nstrike,c,\n,,\nstrike,c,b|e\nstrike,b,c\n") == [
    "2: the thesaurus has no link from \"c\" up to \"a\"",
    "3: there's no action \"cut\"",
    "3: the thesaurus has no subject \"x\"",
    "3: the thesaurus has no subject \"B\"",
    "4: the thesaurus has no link from \"c\" up to \"\"",
    "5: there's no action \"\"",
    "5: the thesaurus has no subject \"\"",
    "6: the thesaurus has no subject \"b|e\"",
    "7: the thesaurus has no link from \"b\" up to \"c\"",
  ]
}
