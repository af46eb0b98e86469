// Books, and the tags that they get in the tree.
import ./thesaurus { Subject, Thesaurus }
import ./trees { Limit, Tree }

// A book as the old catalog has it. `routes` are the subjects from which browsing found it.
pub type Book {
  pub readonly tags: List<Subject>,
  pub readonly tag_limit: Limit,
  pub readonly routes: List<Subject>,
}

pub fn Book.new(thesaurus: Thesaurus, tags: [Subject], tag_limit: Limit) -> Book {
  claim result.tags == tags and result.tag_limit == tag_limit and result.is_from(thesaurus)

  Book { tags, tag_limit, routes: thesaurus.routes_to(tags) }
}

pub spec fn Book.is_from(self, thesaurus: Thesaurus) -> Bool {
  thesaurus.are_routes(@tags, @routes)
}

// Whether each tag is a surviving subject from which the book was found.
pub spec fn Book.may_have(self, tree: Tree, tags: [Subject]) -> Bool {
  every tag in tags { tree.survives(tag) and @routes.has(tag) }
}

// Whether these tags keep the book under every surviving subject from which it was found.
pub spec fn Book.keeps_routes(self, tree: Tree, tags: [Subject]) -> Bool {
  every route in @routes {
    if tree.survives(route) { tree.finds(route, tags) }
  }
}

pub spec fn Book.needs(self, tree: Tree, subject: Subject) -> Bool {
  @routes.has(subject) and tree.survives(subject) and every route in @routes {
    if tree.survives(route) { tree.parents[route] != subject }
  }
}

pub spec fn Book.has_needed(self, tree: Tree, tags: [Subject]) -> Bool {
  every route in @routes {
    if @needs(tree, route) { tags.has(route) }
  }
}

// Whether every place that the book has is taken by a tag that it needs.
pub spec fn Book.is_full(self, tree: Tree, tags: [Subject]) -> Bool {
  tags.size == @tag_limit and every tag in tags { @needs(tree, tag) }
}

// Whether one of the book's old tags leads to this subject.
pub spec fn Book.owns(self, tree: Tree, subject: Subject) -> Bool {
  any tag in @tags { tree.survivors.get(tag) == subject }
}

// Whether each added tag is needed, and an old one is only left out when there's no room.
pub spec fn Book.changes_only_as_needed(self, tree: Tree, tags: [Subject]) -> Bool {
  (every tag in tags { @owns(tree, tag) or @needs(tree, tag) }) and every subject: Subject {
    if @owns(tree, subject) and not tags.has(subject) { tags.size == @tag_limit }
  }
}

// The surviving subjects that the book's old tags lead to, each once, in the old order.
pub fn Book.own_subjects(self, tree: Tree) -> Set<Subject> {
  claim every subject: Subject { result.has(subject) == @owns(tree, subject) }

  Set.of(@tags.map(tag => tree.survivors[tag]))
}

pub spec fn Book.has_own_routes(self, tree: Tree) -> Bool {
  every tag in @tags {
    tag < tree.survivors.size and @routes.has(tree.survivors[tag])
  }
}

// The surviving routes that have no other below them. Only a tag on such a subject can keep the
// book there, and those tags keep it under all the rest.
pub fn Book.needed_tags(self, tree: Tree) -> List<Subject> {
  claim result.all_distinct(tag => tag)
  claim every tag in result { @needs(tree, tag) }
  claim @has_needed(tree, result)

  var implied = Set<Subject>()
  for at, route in @routes {
    invariant every subject: Subject {
      implied.has(subject) == any earlier in 0..at {
        tree.survives(@routes[earlier]) and tree.parents[@routes[earlier]] == subject
      }
    }

    if tree.survives(route) and tree.parents[route] is some(parent) { implied.add(parent) }
  }

  prove every route in @routes {
    @needs(tree, route) == (tree.survives(route) and not implied.has(route))
  }

  Set.of(@routes.filter(route => tree.survives(route) and not implied.has(route))).keys()
}

// Returns the book's tags in the tree: its own subjects in their old order, and then those added.
pub fn Book.new_tags(self, tree: Tree) -> List<Subject> {
  claim result.size <= @tag_limit and result.all_distinct(tag => tag)
  claim if @has_own_routes(tree) { @may_have(tree, result) }
  claim every other: List<Subject> {
    if other.size <= @tag_limit and @has_needed(tree, other) { @has_needed(tree, result) }
  }

  claim @has_needed(tree, result) or @is_full(tree, result)
  claim @changes_only_as_needed(tree, result)

  own = @own_subjects(tree)
  var tags = @needed_tags(tree)
  prove every other: List<Subject> {
    if @has_needed(tree, other) { tags.size <= other.size }
  } by {
    pigeonhole(tags, tag => tag, other)
  }

  if tags.size > @tag_limit { tags = most_useful(tree, tags, own, @tag_limit) }

  spec chosen = tags

  // A cataloger's tag that a narrower one implies adds no route, so it stays only if there's room.
  for subject in own {
    invariant tags.all_distinct(tag => tag)
    invariant chosen.size < @tag_limit or tags == chosen
    invariant every tag in chosen { tags.has(tag) }
    invariant every tag in tags { chosen.has(tag) or own.has(tag) }
    invariant tags.size == @tag_limit or every tag in own { _rest.has(tag) or tags.has(tag) }

    if tags.size < @tag_limit { tags.push_unique(subject) }
  }

  order = own.keys()
  tags.sort_by_int(tag => order.find(tag) else order.size)
  tags
}

// Picks the `count` tags that keep the most of the book's own subjects, and then the most routes.
// On a tree, taking the best one each time gives the best set.
fn most_useful(
  tree: Tree,
  candidates: [Subject],
  own: Set<Subject>,
  count: Limit,
) -> List<Subject> {
  proved require candidates.all_distinct(tag => tag)
  claim result.size == count and every tag in result { candidates.has(tag) }
  claim result.all_distinct(tag => tag)

  var left = copy candidates, picked = List<Subject>(), kept = Set<Subject>()
  while picked.size < count {
    invariant left.all_distinct(tag => tag) and picked.all_distinct(tag => tag)
    invariant every tag in left { not picked.has(tag) }

    best = left.find_min_by(tag => {
      saved = tree.path_from(tag).filter(subject => not kept.has(subject))
      (-saved.count(subject => own.has(subject)), -saved.size)
    }) else panic("there are more candidates than places")

    tag = left.remove(best)
    kept.extend(tree.path_from(tag))
    picked.push(tag)
  }

  picked
}

// Returns how many books browsing found under each subject of the old catalog.
pub fn count_by_subject(thesaurus: Thesaurus, books: [Book]) -> List<Int> {
  var counts = List.filled(thesaurus.size(), 0)
  for book in books {
    for subject in book.routes { counts[subject] += 1 }
  }

  counts
}
