fn parents_of(
  broader: List<List<Subject>>,
  tags: [List<Subject>],
  max_depth: Limit = 9,
  tag_limit: Limit = 9,
) -> List<Subject?> {
  web = Thesaurus(broader)
  choose_tree(web, tags.map(own => Book(web, own, tag_limit)), max_depth).parents
}

test "a tree stays as it is" {
  expect parents_of([[], [0], [1], []], [[2]]) == [none, 0, 1, none]
  expect parents_of([], []).is_empty()
}

test "a loop is cut at the link that leads back down" {
  expect parents_of([[], [3, 0], [1], [2, 3]], [[1], [3]]) == [none, 0, 1, 2]
}

test "the parent is the one that leaves fewer books needing a tag" {
  // The first two books reach 0 through 3 anyway.
  expect parents_of([[], [], [0, 1], [0]], [[2, 3], [2, 3], [2], [0]])[2] == 1
}

test "when that ties, it's the shallowest, then the one with more books, then the first listed" {
  expect parents_of([[], [], [0], [2, 1]], [[3], [2]])[3] == 1
  expect parents_of([[], [], [0, 1]], [[2], [1]])[2] == 1
  expect parents_of([[], [], [1, 0]], [[2]])[2] == 1
}

test "a shortcut to a grandparent is dropped" {
  expect parents_of([[], [0], [0, 1]], [[2]]) == [none, 0, 1]
}

test "subjects that share their books and their parents take one parent each" {
  expect parents_of([[], [], [0, 1], [0, 1]], [[2, 3]], tag_limit: 2) == [none, none, 1, 0]
}

test "one book's lost route outweighs several books' added tags" {
  broader: List<List<Subject>> = [[], [], [0, 1], [0], [1], []]
  tags: List<List<Subject>> = [[2, 3], [2, 3], [2, 3], [2, 4, 5]]
  expect parents_of(broader, tags, tag_limit: 4)[2] == 1
  expect parents_of(broader, tags, tag_limit: 3)[2] == 0
}

test "a better parent isn't taken if it would push a subject over the depth limit" {
  expect parents_of([[], [0], [0, 1], [2]], [[2]], max_depth: 4)[2] == 1
  expect parents_of([[], [0], [0, 1], [2]], [[2]], max_depth: 3)[2] == 0
}

test "a book that's over its limit either way gets the parent that costs it fewer routes" {
  // Under 0, the book would lose 1, 2 and 3. Under 3, it only loses 0.
  expect parents_of([[], [], [1], [2], [0, 3]], [[4]], tag_limit: 1)[4] == 3
}

test "a route isn't lost when another parent would keep it for nothing" {
  // The book's tags are 7, and 3 or what's below it. So it keeps 4 if that's under 3.
  broader: List<List<Subject>> = [[], [], [1], [2], [0, 3], [], [5], [6, 4]]
  expect parents_of(broader, [[7]], max_depth: 4, tag_limit: 2)[4] == 3
}

test "two shortcuts that cross don't split a chain" {
  // It's 0, 1, 2, 3 from the top down, and 2 and 3 also list their grandparents.
  expect parents_of([[], [0], [1, 0], [1, 2]], [[3]], tag_limit: each(1, 9)) == [none, 0, 1, 2]
}

test "a loop is cut where the books lose no route" {
  // 0 and 1 are each above the other. With 0 on top, one tag can't keep a book under both 1 and 2.
  expect parents_of([[1], [0], [0]], [[2]], tag_limit: 1) == [1, none, 0]
}

test "a loop keeps its broadest subject on top if that loses nothing, or another would fold more" {
  expect parents_of([[1], [0], [0]], [[2]], tag_limit: 2) == [none, 0, 0]
  expect parents_of([[1], [0], [0]], [[2]], max_depth: 2, tag_limit: 1) == [none, 0, 0]
}
