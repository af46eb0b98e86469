test "a branch is finished before the next, and siblings keep their order" {
  tree = Tree([2, 4, 4, 1, none, none, 3], 3)
  expect outline(tree) == [4, 1, 3, 2, 0, 5]
}
