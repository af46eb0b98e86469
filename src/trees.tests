test "subjects that are too deep fold into the survivor above them" {
  tree = Tree([1, 2, 3, none, 3], 2)
  expect tree.depths == [4, 3, 2, 1, 2]
  expect tree.survivors == [2, 2, 2, 3, 4]
  expect tree.survives(2) and not tree.survives(1)
  expect tree.path_from(1) == [1, 2, 3]
}

test "parents with a loop make no tree" {
  expect Tree.of([0], 3) is none
  expect Tree.of([none, 2, 3, 2], 3) is none
}

test "a very long chain folds" {
  size = 100_000
  parents = List.filled_by(size, at => if at + 1 < size { some(u32(at + 1)) } else { none })
  tree = Tree(parents, 1)
  expect tree.survivors.all(survivor => survivor == size - 1)
}

test "a tree follows a thesaurus only if it makes up no link" {
  tree = Tree([none, 0, 1], 5)
  expect tree.follows(Thesaurus([[2], [0], [0, 1]]))
  expect not tree.follows(Thesaurus([[], [0], [0]]))
  expect not tree.follows(Thesaurus([[], [0], [1], []]))
}
