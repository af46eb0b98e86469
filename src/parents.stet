// Chooses each subject's one parent.
part parents_lemmas

import ./books { Book }
import ./shallowest { shallowest_tree }
import ./thesaurus { Subject, Thesaurus }
import ./trees { Limit, Tree, all_reach_top, depth_is_exact, reaches_top, size_suffices }

// Starts from the shallowest tree, which folds only what it must. Then it moves one subject at a
// time to a parent that suits the books better, while it can do that without folding any more.
pub fn choose_tree(thesaurus: Thesaurus, books: [Book], max_depth: Limit) -> Tree {
  claim result.follows(thesaurus) and result.max_depth == max_depth
  claim result.has_only_forced_tops(thesaurus) and result.folds_only_if_forced(thesaurus)

  start = shallowest_tree(thesaurus, books, max_depth)
  var search = Search(thesaurus, books, start)
  while search.improve_each() {}

  parents = thesaurus.subjects().map(subject => search.parents[subject] else start.parents[subject])
  proof whole_has_no_loop(thesaurus, start, search.parents, parents)
  tree = Tree(parents, max_depth)
  proof tops_and_survivors_stay(thesaurus, start, search.parents, tree)
  tree
}

// How many tags a book needs to keep its routes, and how many of those it doesn't have yet.
data Need { tags: Int, added: Int }

// How a tree affects the books. The fields are compared in this order, and less is better.
data Harm {
  books_over_limit: Int = 0,
  tags_over_limit: Int = 0,
  books_added_to: Int = 0,
  tags_added: Int = 0,
}

Harm is Ordered

fn Harm.add(edit self, need: Need, tag_limit: Limit) {
  if need.tags > tag_limit {
    @books_over_limit += 1
    @tags_over_limit += need.tags - tag_limit
  }

  if need.added > 0 { @books_added_to += 1 }
  @tags_added += need.added
}

type Search {
  thesaurus: read Thesaurus,
  books: [Book],
  start: read Tree,              // No move changes which subjects are folded, or into what.
  parents: List<Subject?>,       // A folded subject has none here.
  needs: List<Need>,             // These are by book.
  books_under: List<List<u32>>,  // This is only filled in for the subjects that have a choice.
}
  claim rearranges(@thesaurus, @start, @parents)
  claim every at, affected in @books_under {
    affected.is_empty() or (at < @parents.size and @parents[at] is not none)
  }

// Whether `parents` puts the survivors of `start` under the same tops, by old links between them,
// with no loop and within the depth limit.
spec fn rearranges(thesaurus: Thesaurus, start: Tree, parents: [Subject?]) -> Bool {
  parents.size == start.parents.size
    and all_reach_top(parents, start.max_depth)
    and every subject: Subject {
      subject >= parents.size
        or if parents[subject] is some(parent) {
          start.survives(subject)
            and not start.is_top(subject)
            and start.survives(parent)
            and thesaurus.has_link(subject, parent)
        } else {
          start.is_top(subject) or not start.survives(subject)
        }
    }
}

fn Search.new(thesaurus: Thesaurus, books: [Book], start: Tree) -> Search {
  proved require start.follows(thesaurus)
  claim identical(result.thesaurus, thesaurus) and identical(result.start, start)

  parents = thesaurus.subjects()
    .map(subject => if start.survives(subject) { start.parents[subject] } else { none })
  prove every subject: Subject {
    if start.survives(subject) { reaches_top(parents, subject, start.max_depth) }
  } by {
    survivor_reaches_top(start, parents, subject, start.max_depth)
  }

  has_choice = thesaurus.subjects().map(subject => {
    parents[subject] is not none
      and thesaurus.broader[subject].count(parent => start.survives(parent)) > 1
  })

  var needs = List<Need>(), books_under = List.filled(thesaurus.size(), List<u32>())
  for at, book in books {
    (needed, own) = (book.needed_tags(start), book.own_subjects(start))
    needs.push(Need { tags: needed.size, added: needed.count(tag => not own.has(tag)) })
    for subject in book.routes {
      if has_choice[subject] { books_under[subject].push(u32(at)) }
    }
  }

  Search { thesaurus, books, start, parents, needs, books_under }
}

// Returns whether any subject moved. Each move lessens the harm, so the moves come to an end.
fn Search.improve_each(edit self) -> Bool {
  claim identical(@thesaurus, old @thesaurus) and identical(@start, old @start)

  var has_moved = false
  for subject in @thesaurus.subjects() {
    if @better_parent(subject) is some(parent) {
      for at in @books_under[subject] { @needs[at] = @need_after_move(at, subject, parent) }
      @parents[subject] = parent
      has_moved = true
    }
  }

  has_moved
}

spec fn Search.can_move(self, subject: Subject, parent: Subject) -> Bool {
  subject < @parents.size and rearranges(@thesaurus, @start, @parents.with_item_at(subject, parent))
}

fn Search.better_parent(self, subject: Subject) -> Subject? {
  claim if result is some(parent) { @can_move(subject, parent) }

  affected = @books_under[subject]
  if affected.is_empty() { return none }

  var best: Subject? = none, least = Harm {}
  for at in affected { least.add(@needs[at], @books[at].tag_limit) }
  for parent in @thesaurus.broader[subject] {
    // Only a parent that passed `fits_under` is ever taken, however little harm another would do.
    invariant if best is some(to) { @can_move(subject, to) }

    if @parents[subject] == parent or not @fits_under(subject, parent) { continue }
    var harm = Harm {}
    for at in affected {
      harm.add(@need_after_move(at, subject, parent), @books[at].tag_limit)
    }

    if harm < least { (best, least) = (parent, harm) }
  }

  best
}

// Whether the subject and all that's below it can go there with no loop and no folding.
fn Search.fits_under(self, subject: Subject, parent: Subject) -> Bool {
  proved require subject < @parents.size
  claim if result {
    @start.survives(parent)
      and all_reach_top(@parents.with_item_at(subject, parent), @start.max_depth)
  }

  if not @start.survives(parent) { return false }

  spec moved = @parents.with_item_at(subject, parent)
  var depth = 0, above: Subject? = parent
  while above is some(at) {
    invariant if above is some(next) {
      every levels: Int {
        if reaches_top(moved, next, levels - depth) { reaches_top(moved, parent, levels) }
      }
    } else {
      reaches_top(moved, parent, depth)
    }

    if at == subject { return false }
    depth += 1
    above = @parents[at]
  }

  var level: List<Subject> = [subject]
  spec var checked = level[..0]
  while not level.is_empty() {
    invariant checked.has(subject) or level.has(subject)
    invariant every it in level { reaches_top(moved, it, depth + 1) }
    invariant every it in checked { reaches_top(moved, it, @start.max_depth) }
    invariant every child: Subject {
      if is_child(@parents, child, checked) { checked.has(child) or level.has(child) }
    }

    if depth >= @start.max_depth { return false }
    depth += 1
    spec checked += level
    level = @children(level)
  }

  prove every other: Subject {
    if other < moved.size { reaches_top(moved, other, @start.max_depth) }
  } by {
    if not checked.has(other) {
      others_stay(@parents, subject, parent, checked, other, @start.max_depth)
    }
  }

  true
}

fn Search.children(self, subjects: [Subject]) -> List<Subject> {
  claim every child: Subject { result.has(child) == is_child(@parents, child, subjects) }

  subjects.flat_map(at => @thesaurus.narrower[at].filter(child => @parents[child] == at))
}

spec fn is_child(parents: [Subject?], child: Subject, subjects: [Subject]) -> Bool {
  child < parents.size and parents[child] is some(parent) and subjects.has(parent)
}

// A move only changes whether the old parent and the new one need tags. Each needs one when it
// doesn't have the subject, unless it has another of the book's routes directly below it.
fn Search.need_after_move(self, at: u32, subject: Subject, to: Subject) -> Need {
  from = @parents[subject] else panic("a top never moves")
  book = @books[at]
  var need = @needs[at]
  for (parent, change) in [(from, 1), (to, -1)] {
    if book.routes.any(route => route != subject and @parents[route] == parent) { continue }
    need.tags += change
    if not book.tags.any(tag => @start.survivors[tag] == parent) { need.added += change }
  }

  need
}
