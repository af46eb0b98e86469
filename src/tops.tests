test "a loop needs a top only if it has no way out, wherever the file lists it" {
  expect first_tops(Thesaurus([[1], [0, 3], [3], [2], [4], []])) == [2, 4, 5]
  expect first_tops(Thesaurus([])).is_empty()
}

test "a very long chain that's listed from the bottom has one top" {
  size = 100_000
  broader: List<List<Subject>> = List.filled_by(size, at => [u32(min(at + 1, size - 1))])
  expect first_tops(Thesaurus(broader)) == [u32(size - 1)]
}
