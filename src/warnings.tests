test "a folded subject counts for every loop above it, however many there are" {
  // Subject 0 is the top. Each pair after it is a loop, which hangs from the one before.
  pairs = each(63, 64, 65, 200)
  web = Thesaurus(List.filled_by(1 + 2 * pairs, at => {
    parents: List<Subject> = if at == 0 {
      []
    } else if at % 2 == 1 {
      [u32(at - 1), u32(at + 1)]
    } else {
      [u32(at - 1)]
    }

    parents
  }))

  tree = Tree(web.broader.map(parents => parents.first()), 1)
  expect suspect_loops(web, tree)
    == List.filled_by(pairs, at => SuspectLoop { first: u32(1 + 2 * at), folded: 2 * (pairs - at) })
}
