test "a loop needs a top only if it has no way out, wherever the file lists it" {
  expect first_tops(Thesaurus([[1], [0, 3], [3], [2], [4], []])) == [2, 4, 5]
  expect first_tops(Thesaurus([])).is_empty()
}

test "a very long chain that's listed from the bottom has one top" {
  size = 100_000
  broader: List<List<Subject>> = List.filled_by(size, at => [u32(min(at + 1, size - 1))])
  expect first_tops(Thesaurus(broader)) == [u32(size - 1)]
}

// There's one book for each of `tags`.
fn tops_of(broader: List<List<Subject>>, tags: [Subject], max_depth: Limit = 9) -> List<Subject> {
  web = Thesaurus(broader)
  choose_tops(web, tags.map(tag => Book(web, [tag], 9)), max_depth)
}

test "a subject with nothing but itself above it is a top" {
  expect tops_of([[], [0], [2]], []) == [0, 2]
  expect tops_of([], []).is_empty()
}

test "a loop with a way out needs no top" { expect tops_of([[], [0, 2], [1]], [2]) == [0] }

test "a closed loop's top is where the most books come into it, or else its first subject" {
  expect tops_of([[1], [2], [0], [1]], [0, 3, 3]) == [1]
  expect tops_of([[1], [2], [0], [1]], [2, 2, 3]) == [2]
  expect tops_of([[1], [2], [0], [1]], []) == [0]
}

test "a top that folds less beats one with more books" {
  expect tops_of([[1], [0], [1]], [0, 0, 2], max_depth: 3) == [0]
  expect tops_of([[1], [0], [1]], [0, 0, 2], max_depth: 2) == [1]
}

test "a loop's top needn't save what another top does" {
  expect tops_of([[1], [0], [1, 3], []], [0, 0, 2], max_depth: 2) == [3, 0]
  expect tops_of([[1], [0], [3], [2], [1, 3]], [0, 0, 2, 2, 4], max_depth: 2) == [1, 2]
}
