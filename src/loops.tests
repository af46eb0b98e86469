test "only the links that go round are a loop's" {
  loops = Loops.of(Thesaurus([[], [0, 2], [1], [3, 2]]))
  expect loops.has_link(1, 2) and loops.has_link(2, 1) and loops.has_link(3, 3)
  expect not loops.has_link(1, 0) and not loops.has_link(3, 2)
}

test "loops are numbered from 1, in the file's order" {
  links = loop_links(Thesaurus([[], [0, 2], [1], [3, 2]]))
  expect links.map(link => "{link.number}: {link.subject}>{link.parent}")
    == ["1: 1>2", "1: 2>1", "2: 3>3"]
}

test "loops that share a subject count as one, and a subject that's under itself counts too" {
  expect count_loops(Thesaurus([[1], [0, 2], [1, 2], [3, 0], [3]])) == 2
  expect count_loops(Thesaurus([[], [0]])) == 0
}
