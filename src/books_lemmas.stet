// Why the needed tags keep every route, and why taking the best tag each time gives the best set.
part of books

proof fn within_is_transitive(tree: Tree, subject: Subject, middle: Subject, top: Subject) {
  require tree.is_within(subject, middle), tree.is_within(middle, top)
  claim tree.is_within(subject, top)
  decreases tree.depths.get(subject) else 0

  if subject != middle and tree.parents[subject] is some(parent) {
    within_is_transitive(tree, parent, middle, top)
  }
}

proof fn needed_tag_is_within(tree: Tree, book: Book, tags: [Subject], route: Subject) {
  require book.has_needed(tree, tags), book.routes.has(route), tree.survives(route)
  claim tree.finds(route, tags)
  decreases tree.max_depth - tree.depths[route]

  if book.routes.first_where(other => tree.survives(other) and tree.parents[other] == route)
      is some(child) {
    needed_tag_is_within(tree, book, tags, child)
    if tags.first_where(tag => tree.is_within(tag, child)) is some(found) {
      within_is_transitive(tree, found, child, route)
    }
  }
}

pub proof fn needed_tags_suffice(tree: Tree, book: Book, tags: [Subject]) {
  require book.has_needed(tree, tags)
  claim book.keeps_routes(tree, tags)

  prove every route in book.routes {
    if tree.survives(route) { tree.finds(route, tags) }
  } by {
    needed_tag_is_within(tree, book, tags, route)
  }
}

proof fn counts_once(subjects: [Subject], passing: [Subject], passes: fn(Subject) -> Bool) {
  require subjects.all_distinct(it => it), passing.all_distinct(it => it)
  require every it: Subject { passing.has(it) == (subjects.has(it) and passes(it)) }
  claim subjects.count(passes) == passing.size

  pigeonhole(subjects.filter(passes), it => it, passing)
  pigeonhole(passing, it => it, subjects.filter(passes))
}

proof fn tag_adds_saved(
  tree: Tree,
  subjects: [Subject],
  picked: [Subject],
  tag: Subject,
  saved: [Subject],
) {
  require subjects.all_distinct(it => it), saved.all_distinct(it => it)
  require every it: Subject {
    saved.has(it) == (subjects.has(it) and tree.is_within(tag, it) and not tree.finds(it, picked))
  }

  claim tree.count_finding(subjects, picked + [tag])
    == tree.count_finding(subjects, picked) + saved.size

  counts_once(subjects, saved, it => tree.is_within(tag, it) and not tree.finds(it, picked))
}

proof fn more_routes_do_as_well(tree: Tree, book: Book, tags: [Subject], other: [Subject]) {
  require every route in book.routes {
    if tree.finds(route, other) { tree.finds(route, tags) }
  }

  claim book.does_as_well(tree, tags, other)
}

// The position of the tag whose path is the first that the path up from `subject` meets.
spec fn first_met(tree: Tree, subject: Subject, tags: [Subject]) -> Int {
  require tags.size > 0
  claim 0 <= result < tags.size
  decreases tree.depths.get(subject) else 0

  if tags.find_where(tag => tree.is_within(tag, subject)) is some(at) { return at }
  if subject < tree.parents.size and tree.parents[subject] is some(parent) {
    first_met(tree, parent, tags)
  } else {
    0
  }
}

proof fn first_met_shares_most(tree: Tree, subject: Subject, tags: [Subject], top: Subject) {
  require tree.is_within(subject, top), tree.finds(top, tags)
  claim tree.is_within(tags[first_met(tree, subject, tags)], top)
  decreases tree.depths.get(subject) else 0

  if tags.find_where(tag => tree.is_within(tag, subject)) is some(at) {
    within_is_transitive(tree, tags[at], subject, top)
  } else if tree.parents[subject] is some(parent) {
    first_met_shares_most(tree, parent, tags, top)
  }
}

// Swapping `best` for the tag in `rest` that it meets first gains at least as much as it would if
// there were no others in `rest`.
proof fn swap_gains(
  tree: Tree,
  subjects: [Subject],
  picked: [Subject],
  best: Subject,
  rest: [Subject],
  at: Int,
) {
  require rest.size > 0, at == first_met(tree, best, rest)
  claim tree.count_finding(subjects, picked + [best] + rest.without(at))
      + tree.count_finding(subjects, picked + [rest[at]])
    >= tree.count_finding(subjects, picked + rest) + tree.count_finding(subjects, picked + [best])

  prove every it in subjects {
    Int(tree.finds(it, picked + [best] + rest.without(at)))
        + Int(tree.finds(it, picked + [rest[at]]))
      >= Int(tree.finds(it, picked + rest)) + Int(tree.finds(it, picked + [best]))
  } by {
    if tree.is_within(best, it) and tree.finds(it, rest) {
      first_met_shares_most(tree, best, rest, it)
    }
  }
}

spec fn Book.is_best_next(
  self,
  tree: Tree,
  needed: [Subject],
  picked: [Subject],
  tag: Subject,
) -> Bool {
  every other in needed { @does_as_well(tree, picked + [tag], picked + [other]) }
}

spec fn Book.is_greedy(self, tree: Tree, needed: [Subject], picked: [Subject]) -> Bool {
  every at, tag in picked { @is_best_next(tree, needed, picked[..at], tag) }
}

// No choice of tags after the first `done` does better than `picked` does.
proof fn greedy_is_best(
  tree: Tree,
  book: Book,
  needed: [Subject],
  picked: [Subject],
  done: Int,
  rest: [Subject],
) {
  require book.has_needed(tree, needed), book.is_greedy(tree, needed, picked)
  require done >= 0, done + rest.size <= picked.size, book.may_have(tree, rest)
  claim book.does_as_well(tree, picked, picked[..done] + rest)
  decreases rest.size

  first = picked[..done]
  if not rest.is_empty() {
    best = picked[done]
    at = first_met(tree, best, rest)
    best_needed_is_best(tree, book, needed, first, best, rest[at])
    swap_gains(tree, book.routes, first, best, rest, at)
    swap_gains(tree, book.own_routes(tree), first, best, rest, at)
    greedy_is_best(tree, book, needed, picked, done + 1, rest.without(at))
  }
}

proof fn best_needed_is_best(
  tree: Tree,
  book: Book,
  needed: [Subject],
  picked: [Subject],
  best: Subject,
  route: Subject,
) {
  require book.has_needed(tree, needed), book.is_best_next(tree, needed, picked, best)
  require book.routes.has(route), tree.survives(route)
  claim book.does_as_well(tree, picked + [best], picked + [route])

  needed_tag_is_within(tree, book, needed, route)
  if needed.first_where(tag => tree.is_within(tag, route)) is some(below) {
    prove every top: Subject {
      if tree.is_within(route, top) { tree.is_within(below, top) }
    } by {
      within_is_transitive(tree, below, route, top)
    }

    more_routes_do_as_well(tree, book, picked + [below], picked + [route])
  }
}

proof fn only_survivors_are_above(tree: Tree, subject: Subject, top: Subject) {
  require tree.survives(subject), tree.is_within(subject, top)
  claim tree.survives(top)
  decreases tree.depths[subject]

  if subject != top and tree.parents[subject] is some(parent) {
    only_survivors_are_above(tree, parent, top)
  }
}

proof fn all_needed_is_best(tree: Tree, book: Book, tags: [Subject]) {
  require book.has_needed(tree, tags)
  claim book.has_best_tags(tree, tags)

  needed_tags_suffice(tree, book, tags)
  prove every other: List<Subject> {
    if book.may_have(tree, other) { book.does_as_well(tree, tags, other) }
  } by {
    prove every route in book.routes {
      if tree.finds(route, other) { tree.survives(route) }
    } by {
      if other.first_where(tag => tree.is_within(tag, route)) is some(found) {
        only_survivors_are_above(tree, found, route)
      }
    }
  }
}

proof fn more_tags_stay_best(tree: Tree, book: Book, tags: [Subject], fewer: [Subject]) {
  require book.has_best_tags(tree, fewer), every tag in fewer { tags.has(tag) }
  claim book.has_best_tags(tree, tags)

  more_routes_do_as_well(tree, book, tags, fewer)
}
