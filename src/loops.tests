// There's one book for each of `tags`.
fn tops_of(broader: List<List<Subject>>, tags: [Subject], max_depth: Limit = 9) -> List<Subject> {
  web = Thesaurus(broader)
  choose_tops(web, tags.map(tag => Book(web, [tag], 9)), max_depth)
}

test "only the links that go round are a loop's" {
  loops = Loops.of(Thesaurus([[], [0, 2], [1], [3, 2]]))
  expect loops.has_link(1, 2) and loops.has_link(2, 1) and loops.has_link(3, 3)
  expect not loops.has_link(1, 0) and not loops.has_link(3, 2)
}

test "loops are numbered from 1, in the file's order" {
  links = loop_links(Thesaurus([[], [0, 2], [1], [3, 2]]))
  expect links.map(link => "{link.number}: {link.subject}>{link.parent}")
    == ["1: 1>2", "1: 2>1", "2: 3>3"]
}

test "a subject with nothing but itself above it is a top" {
  expect tops_of([[], [0], [2]], []) == [0, 2]
  expect tops_of([], []).is_empty()
}

test "a loop with a way out needs no top" { expect tops_of([[], [0, 2], [1]], [2]) == [0] }

test "a closed loop's top is where the most books come into it, or else its first subject" {
  expect tops_of([[1], [2], [0], [1]], [0, 3, 3]) == [1]
  expect tops_of([[1], [2], [0], [1]], [2, 2, 3]) == [2]
  expect tops_of([[1], [2], [0], [1]], []) == [0]
}

test "a top that folds less beats one with more books" {
  expect tops_of([[1], [0], [1]], [0, 0, 2], max_depth: 3) == [0]
  expect tops_of([[1], [0], [1]], [0, 0, 2], max_depth: 2) == [1]
}

test "a loop's top needn't save what another top does" {
  expect tops_of([[1], [0], [1, 3], []], [0, 0, 2], max_depth: 2) == [3, 0]
  expect tops_of([[1], [0], [3], [2], [1, 3]], [0, 0, 2, 2, 4], max_depth: 2) == [1, 2]
}
