// Books, and the tags that they get in the tree.
part books_lemmas

import ./thesaurus { Subject, Thesaurus }
import ./trees { Limit, Tree }

// A book with its old tags. `routes` are the subjects from which browsing finds it in the thesaurus
// that it's from. That's the given one at first, and after `Decisions.mend` it has no struck links.
pub type Book {
  pub readonly tags: List<Subject>,
  pub readonly tag_limit: Limit,
  pub readonly routes: List<Subject>,
}

pub fn Book.new(thesaurus: Thesaurus, tags: [Subject], tag_limit: Limit) -> Book {
  claim result.tags == tags and result.tag_limit == tag_limit and result.is_from(thesaurus)

  Book { tags, tag_limit, routes: thesaurus.routes_to(tags) }
}

pub spec fn Book.is_from(self, thesaurus: Thesaurus) -> Bool {
  thesaurus.are_routes(@tags, @routes)
}

// Whether the routes have the book's tags and all that's above them, each once. They may have more,
// which the book has through the old links of subjects that have since been placed.
pub spec fn Book.has_all_routes_of(self, thesaurus: Thesaurus) -> Bool {
  @routes.all_distinct(route => route)
    and (every tag in @tags { @routes.has(tag) })
    and thesaurus.has_all_broader(@routes)
}

// Whether each tag is a surviving subject from which the book was found.
pub spec fn Book.may_have(self, tree: Tree, tags: [Subject]) -> Bool {
  every tag in tags { tree.survives(tag) and @routes.has(tag) }
}

// Whether these tags keep the book under every surviving subject from which it was found.
pub spec fn Book.keeps_routes(self, tree: Tree, tags: [Subject]) -> Bool {
  every route in @routes {
    if tree.survives(route) { tree.finds(route, tags) }
  }
}

pub spec fn Book.needs(self, tree: Tree, subject: Subject) -> Bool {
  @routes.has(subject) and tree.survives(subject) and every route in @routes {
    if tree.survives(route) { tree.parents[route] != subject }
  }
}

pub spec fn Book.has_needed(self, tree: Tree, tags: [Subject]) -> Bool {
  every route in @routes {
    if @needs(tree, route) { tags.has(route) }
  }
}

// Whether the book is at its limit, and needs every one of these tags.
pub spec fn Book.is_full(self, tree: Tree, tags: [Subject]) -> Bool {
  tags.size == @tag_limit and every tag in tags { @needs(tree, tag) }
}

// Whether one of the book's old tags leads to this subject.
pub spec fn Book.owns(self, tree: Tree, subject: Subject) -> Bool {
  any tag in @tags { tree.survivors.get(tag) == subject }
}

// Whether each added tag is needed, and an old one is only left out when there's no room.
pub spec fn Book.changes_only_as_needed(self, tree: Tree, tags: [Subject]) -> Bool {
  (every tag in tags { @owns(tree, tag) or @needs(tree, tag) }) and every subject: Subject {
    if @owns(tree, subject) and not tags.has(subject) { tags.size == @tag_limit }
  }
}

pub spec fn Book.own_routes(self, tree: Tree) -> [Subject] {
  @routes.filter(route => @owns(tree, route))
}

// Whether `tags` keep the book under more of its own subjects than `other` would, or else under as
// many of those and at least as many subjects in all.
pub spec fn Book.does_as_well(self, tree: Tree, tags: [Subject], other: [Subject]) -> Bool {
  own = @own_routes(tree)
  lead = tree.count_finding(own, tags) - tree.count_finding(own, other)
  lead > 0
    or (lead == 0 and tree.count_finding(@routes, tags) >= tree.count_finding(@routes, other))
}

pub spec fn Book.has_best_tags(self, tree: Tree, tags: [Subject]) -> Bool {
  every other: List<Subject> {
    if other.size <= @tag_limit and @may_have(tree, other) { @does_as_well(tree, tags, other) }
  }
}

// The surviving subjects that the book's old tags lead to, each once, in the old order.
pub fn Book.own_subjects(self, tree: Tree) -> Set<Subject> {
  claim every subject: Subject { result.has(subject) == @owns(tree, subject) }

  Set.of(@tags.map(tag => tree.survivors[tag]))
}

pub spec fn Book.has_own_routes(self, tree: Tree) -> Bool {
  every tag in @tags {
    tag < tree.survivors.size and @routes.has(tree.survivors[tag])
  }
}

// Whether the routes have, once each, all that's above a surviving one in the tree.
pub spec fn Book.has_whole_paths(self, tree: Tree) -> Bool {
  @routes.all_distinct(route => route) and every route in @routes {
    every top: Subject {
      if tree.survives(route) and tree.is_within(route, top) { @routes.has(top) }
    }
  }
}

// The surviving routes that have no other below them. Only a tag on such a subject can keep the
// book there, and those tags keep it under all the rest.
pub fn Book.needed_tags(self, tree: Tree) -> List<Subject> {
  claim result.all_distinct(tag => tag)
  claim every tag in result { @needs(tree, tag) }
  claim @has_needed(tree, result)

  var implied = Set<Subject>()
  for at, route in @routes {
    invariant every subject: Subject {
      implied.has(subject) == any earlier in 0..at {
        tree.survives(@routes[earlier]) and tree.parents[@routes[earlier]] == subject
      }
    }

    if tree.survives(route) and tree.parents[route] is some(parent) { implied.add(parent) }
  }

  prove every route in @routes {
    @needs(tree, route) == (tree.survives(route) and not implied.has(route))
  }

  Set.of(@routes.filter(route => tree.survives(route) and not implied.has(route))).keys()
}

// Returns the book's tags in the tree: its own subjects in their old order, and then those added.
pub fn Book.new_tags(self, tree: Tree) -> List<Subject> {
  proved require @has_whole_paths(tree)
  claim result.size <= @tag_limit and result.all_distinct(tag => tag)
  claim if @has_own_routes(tree) { @may_have(tree, result) }
  claim every other: List<Subject> {
    if other.size <= @tag_limit and @has_needed(tree, other) { @has_needed(tree, result) }
  }

  claim @has_needed(tree, result) or @is_full(tree, result)
  claim @changes_only_as_needed(tree, result)
  claim @has_best_tags(tree, result)

  own = @own_subjects(tree)
  var tags = @needed_tags(tree)
  prove every other: List<Subject> {
    if @has_needed(tree, other) { tags.size <= other.size }
  } by {
    pigeonhole(tags, tag => tag, other)
  }

  proof all_needed_is_best(tree, self, tags)
  if tags.size > @tag_limit { tags = @most_useful(tree, tags, own) }
  spec chosen = tags

  // A cataloger's tag that a narrower one implies adds no route, so it stays only if there's room.
  for subject in own {
    invariant tags.all_distinct(tag => tag)
    invariant chosen.size < @tag_limit or tags == chosen
    invariant every tag in chosen { tags.has(tag) }
    invariant every tag in tags { chosen.has(tag) or own.has(tag) }
    invariant tags.size == @tag_limit or every tag in own { _rest.has(tag) or tags.has(tag) }

    if tags.size < @tag_limit { tags.push_unique(subject) }
  }

  order = own.keys()
  tags.sort_by_int(tag => order.find(tag) else order.size)
  proof more_tags_stay_best(tree, self, tags, chosen)
  tags
}

// Fills the book to its limit with the tags that keep the most of its own subjects, and then the
// most routes. On a tree, taking the best one each time gives the best set.
fn Book.most_useful(self, tree: Tree, needed: [Subject], own: Set<Subject>) -> List<Subject> {
  proved require @has_whole_paths(tree), needed.all_distinct(tag => tag)
  proved require @has_needed(tree, needed), @may_have(tree, needed)
  proved require every subject: Subject { own.has(subject) == @owns(tree, subject) }
  claim result.size == @tag_limit and every tag in result { needed.has(tag) }
  claim result.all_distinct(tag => tag)
  claim @has_best_tags(tree, result)

  var left = copy needed, picked = List<Subject>(), kept = Set<Subject>()
  while picked.size < @tag_limit {
    invariant left.all_distinct(tag => tag) and picked.all_distinct(tag => tag)
    invariant every tag in left { not picked.has(tag) }
    invariant every tag: Subject { needed.has(tag) == (left.has(tag) or picked.has(tag)) }
    invariant every subject: Subject { kept.has(subject) == tree.finds(subject, picked) }
    invariant @is_greedy(tree, needed, picked)

    earlier: ProofOnly<List<Subject>> = proof_only(picked)
    best = left.find_max_by(tag => @saving(tree, tag, own, kept, earlier))
      else panic("the needed tags are over the limit")
    prove every other in needed {
      @does_as_well(tree, picked + [left[best]], picked + [other])
    } by {
      if picked.has(other) {
        more_routes_do_as_well(tree, self, picked + [left[best]], picked + [other])
      }
    }

    tag = left.remove(best)
    kept.extend(tree.path_from(tag))
    picked.push(tag)
    prove picked[..earlier.size] == earlier
    prove every at in 0..earlier.size { picked[..at] == earlier[..at] }
  }

  prove every other: List<Subject> {
    if other.size <= @tag_limit and @may_have(tree, other) { @does_as_well(tree, picked, other) }
  } by {
    greedy_is_best(tree, self, needed, picked, 0, other)
    prove picked[..0] + other == other
  }

  picked
}

// How many of the book's own subjects a tag would add to those kept, and how many routes in all.
fn Book.saving(
  self,
  tree: Tree,
  tag: Subject,
  own: Set<Subject>,
  kept: Set<Subject>,
  picked: ProofOnly<List<Subject>>,
) -> (Int, Int) {
  proved require @has_whole_paths(tree), @routes.has(tag), tree.survives(tag)
  proved require every subject: Subject { own.has(subject) == @owns(tree, subject) }
  proved require every subject: Subject { kept.has(subject) == tree.finds(subject, picked) }
  claim result.0 == added_by(tree, @own_routes(tree), picked, tag)
  claim result.1 == added_by(tree, @routes, picked, tag)

  saved = tree.path_from(tag).filter(subject => not kept.has(subject))
  proof tag_adds_saved(tree, @routes, picked, tag, saved)
  proof tag_adds_saved(tree, @own_routes(tree), picked, tag, saved.filter(it => own.has(it)))
  (saved.count(subject => own.has(subject)), saved.size)
}

spec fn added_by(tree: Tree, subjects: [Subject], picked: [Subject], tag: Subject) -> Int {
  tree.count_finding(subjects, picked + [tag]) - tree.count_finding(subjects, picked)
}

// Returns how many of the books have a route from each subject.
pub fn count_by_subject(thesaurus: Thesaurus, books: [Book]) -> List<Int> {
  var counts = List.filled(thesaurus.size(), 0)
  for book in books {
    for subject in book.routes { counts[subject] += 1 }
  }

  counts
}
