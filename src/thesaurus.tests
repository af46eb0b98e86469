test "a book is found from its tags and from everything above them" {
  diamond = Thesaurus([[], [0], [0], [1, 2], [0]])
  expect diamond.routes_to([3]) == [3, 1, 2, 0]
  expect diamond.routes_to([4, 1, 4]) == [4, 1, 0]
  expect diamond.routes_to([]).is_empty()
}

test "every subject of a loop leads to the loop's books" {
  looped = Thesaurus([[1], [2], [0], [3, 0]])
  expect looped.routes_to([1]) == [1, 2, 0]
  expect looped.routes_to([3]) == [3, 0, 1, 2]
}

test "a subject's level is by its shortest way down" {
  web = Thesaurus([[3], [0], [1, 0], [2]])
  expect web.levels_from([0], 9) == [[0], [1, 2], [3]]
  expect web.levels_from([0], 2) == [[0], [1, 2]]
}
