fn references_of(broader: List<List<Subject>>, parents: [Subject?], max_depth: Int) -> List<Text> {
  tree = Tree(parents, max_depth)
  cross_references(Thesaurus(broader), tree).map(link => "{link.from} {link.kind.words} {link.to}")
}

test "a parent that wasn't chosen refers to its former child" {
  expect references_of([[], [], [0, 1]], [none, none, 0], 9) == ["1 see also 2"]
}

test "there's no reference to a subject that's still below, or to itself" {
  expect references_of([[0], [0], [0, 1]], [none, 0, 1], 9).is_empty()
}

test "a folded subject refers straight to its one survivor" {
  expect references_of([[], [0], [1, 3], []], [none, 0, 1, none], 1) == ["1 see 0", "2 see 0"]
}

test "a survivor takes over the references of what's folded into it, once each" {
  expect references_of([[], [0], [1], [1], [0, 2, 3]], [none, 0, 1, 1, 0], 2)
    == ["1 see also 4", "2 see 1", "3 see 1"]
}
