// 3 was under 0, 1 and 2, and is now under 0. 4 is folded into it, and 5 stands alone.
fn sample_tree() -> Tree { Tree([none, none, none, 0, 3, none], 2) }

fn effects_of(old_tags: [Subject], new_tags: List<Subject>) -> Effects {
  web = thesaurus.Thesaurus([[], [], [], [0, 1, 2], [3], []])
  Effects.of(sample_tree(), [Book(web, old_tags, 2)], [new_tags], book => book.routes)
}

test "each route is kept, kept by an added tag, or lost to one of the limits" {
  effects = effects_of([4], [3, 1])
  expect effects == Effects {
    by_subject: [
      Counts { before: 1, after: 1 },
      Counts { before: 1, after: 1, kept_by_added_tags: 1, tagged_after: 1 },
      Counts { before: 1, lost: 1 },
      Counts { before: 1, after: 1, tagged_after: 1 },
      Counts { before: 1, lost: 1, tagged_before: 1 },
      Counts {},
    ],
    tags_added: 1,
    books_added_to: 1,
    books_with_losses: 1,
  }

  expect effects.routes_lost_to(sample_tree(), each(Cause.depth_limit, Cause.tag_limit)) == 1
  expect effects.routes_lost_to(sample_tree(), :struck_link) == 0
}

test "a wrong tag would show up as a gain" {
  expect effects_of([0], [0, 5]).by_subject.map(counts => counts.gained) == [0, 0, 0, 0, 0, 1]
}
