// Chooses each subject's one parent.
part parents_lemmas

import ./books { Book }
import ./harms { Gauge, Harm }
import ./shallowest { shallowest_tree }
import ./thesaurus { Subject, Thesaurus }
import ./trees { Limit, Tree, all_reach_top, depth_is_exact, reaches_top, size_suffices }
import ./turns { turn_loops }

// Starts from the shallowest tree, which folds only what it must. Then it changes one parent or one
// loop's top at a time, while that suits the books better and folds no more.
pub fn choose_tree(thesaurus: Thesaurus, books: [Book], max_depth: Limit) -> Tree {
  claim result.is_faithful_to(thesaurus) and result.max_depth == max_depth

  var tree = with_better_parents(thesaurus, books, shallowest_tree(thesaurus, books, max_depth))

  // Each turn lessens the books' loss, and no move adds to it, so this ends.
  while turn_loops(thesaurus, books, edit tree) {
    tree = with_better_parents(thesaurus, books, tree)
  }

  tree
}

fn with_better_parents(thesaurus: Thesaurus, books: [Book], start: Tree) -> Tree {
  proved require start.is_faithful_to(thesaurus)
  claim result.is_faithful_to(thesaurus) and result.max_depth == start.max_depth

  var gauge = Gauge(start.survivors)
  var search = Search(thesaurus, books, start, edit gauge)
  while search.improve_each(edit gauge) {}

  parents = thesaurus.subjects().map(subject => search.parents[subject] else start.parents[subject])
  proof whole_has_no_loop(thesaurus, start, search.parents, parents)
  tree = Tree(parents, start.max_depth)
  proof tops_and_survivors_stay(thesaurus, start, search.parents, tree)
  tree
}

type Search {
  thesaurus: read Thesaurus,
  books: [Book],
  start: read Tree,              // No move changes which subjects are folded, or into what.
  parents: List<Subject?>,       // A folded subject has none here.
  harms: List<Harm>,             // These are by book.
  books_under: List<List<u32>>,  // This is only filled in for the subjects that have a choice.
}
  claim rearranges(@thesaurus, @start, @parents)
  claim every at, affected in @books_under {
    affected.is_empty() or (at < @parents.size and @parents[at] is not none)
  }

// Whether `parents` puts the survivors of `start` under the same tops, by old links between them,
// with no loop and within the depth limit.
spec fn rearranges(thesaurus: Thesaurus, start: Tree, parents: [Subject?]) -> Bool {
  parents.size == start.parents.size
    and all_reach_top(parents, start.max_depth)
    and every subject: Subject {
      subject >= parents.size
        or if parents[subject] is some(parent) {
          start.survives(subject)
            and not start.is_top(subject)
            and start.survives(parent)
            and thesaurus.has_link(subject, parent)
        } else {
          start.is_top(subject) or not start.survives(subject)
        }
    }
}

fn Search.new(thesaurus: Thesaurus, books: [Book], start: Tree, edit gauge: Gauge) -> Search {
  proved require start.follows(thesaurus)
  claim identical(result.thesaurus, thesaurus) and identical(result.start, start)

  parents = thesaurus.subjects().map(subject => start.surviving_parent(subject))
  prove every subject: Subject {
    if start.survives(subject) { reaches_top(parents, subject, start.max_depth) }
  } by {
    survivor_reaches_top(start, parents, subject, start.max_depth)
  }

  has_choice = thesaurus.subjects().map(subject => {
    parents[subject] is not none
      and thesaurus.broader[subject].count(parent => start.survives(parent)) > 1
  })

  var harms = List<Harm>(), books_under = List.filled(thesaurus.size(), List<u32>())
  for at, book in books {
    harms.push(gauge.harm(book, it => parents[it]))
    for subject in book.routes {
      if has_choice[subject] { books_under[subject].push(u32(at)) }
    }
  }

  Search { thesaurus, books, start, parents, harms, books_under }
}

// Returns whether any subject moved. Each move lessens the harm, or else keeps it and takes
// subjects deeper, so the moves come to an end.
fn Search.improve_each(edit self, edit gauge: Gauge) -> Bool {
  claim identical(@thesaurus, old @thesaurus) and identical(@start, old @start)

  var has_moved = false
  for subject in @thesaurus.subjects() {
    if @better_parent(subject, edit gauge) is some(parent) {
      for at in @books_under[subject] {
        @harms[at] = @harm_after_move(at, subject, parent, edit gauge)
      }

      @parents[subject] = parent
      has_moved = true
    }
  }

  has_moved
}

spec fn Search.can_move(self, subject: Subject, parent: Subject) -> Bool {
  subject < @parents.size and rearranges(@thesaurus, @start, @parents.with_item_at(subject, parent))
}

fn Search.better_parent(self, subject: Subject, edit gauge: Gauge) -> Subject? {
  claim if result is some(parent) { @can_move(subject, parent) }

  affected = @books_under[subject]
  if affected.is_empty() { return none }

  current = @parents[subject] else panic("a top never moves")
  var best = current, least = Harm {}
  for at in affected { least.add(@harms[at]) }
  for parent in @thesaurus.broader[subject] {
    // Only a parent that passed `fits_under` is ever taken, however little harm another would do.
    invariant best == current or @can_move(subject, best)

    if parent == current or not @fits_under(subject, parent) { continue }
    var harm = Harm {}
    for at in affected { harm.add(@harm_after_move(at, subject, parent, edit gauge)) }

    // Going further down the same branch never hurts a book, and can let another move help one.
    if harm < least or (harm == least and @is_below(parent, best)) {
      (best, least) = (parent, harm)
    }
  }

  if best == current { none } else { best }
}

fn Search.is_below(self, subject: Subject, other: Subject) -> Bool {
  var above = @parents[subject]
  while above is some(at) and at != other { above = @parents[at] }
  above is not none
}

// Whether the subject and all that's below it can go there with no loop and no folding.
fn Search.fits_under(self, subject: Subject, parent: Subject) -> Bool {
  proved require subject < @parents.size
  claim if result {
    @start.survives(parent)
      and all_reach_top(@parents.with_item_at(subject, parent), @start.max_depth)
  }

  if not @start.survives(parent) { return false }

  spec moved = @parents.with_item_at(subject, parent)
  var depth = 0, above: Subject? = parent
  while above is some(at) {
    invariant if above is some(next) {
      every levels: Int {
        if reaches_top(moved, next, levels - depth) { reaches_top(moved, parent, levels) }
      }
    } else {
      reaches_top(moved, parent, depth)
    }

    if at == subject { return false }
    depth += 1
    above = @parents[at]
  }

  var level: List<Subject> = [subject]
  spec var checked = level[..0]
  while not level.is_empty() {
    invariant checked.has(subject) or level.has(subject)
    invariant every it in level { reaches_top(moved, it, depth + 1) }
    invariant every it in checked { reaches_top(moved, it, @start.max_depth) }
    invariant every child: Subject {
      if is_child(@parents, child, checked) { checked.has(child) or level.has(child) }
    }

    if depth >= @start.max_depth { return false }
    depth += 1
    spec checked += level
    level = @children(level)
  }

  prove every other: Subject {
    if other < moved.size { reaches_top(moved, other, @start.max_depth) }
  } by {
    if not checked.has(other) {
      others_stay(@parents, subject, parent, checked, other, @start.max_depth)
    }
  }

  true
}

fn Search.children(self, subjects: [Subject]) -> List<Subject> {
  claim every child: Subject { result.has(child) == is_child(@parents, child, subjects) }

  subjects.flat_map(at => @thesaurus.narrower[at].filter(child => @parents[child] == at))
}

spec fn is_child(parents: [Subject?], child: Subject, subjects: [Subject]) -> Bool {
  child < parents.size and parents[child] is some(parent) and subjects.has(parent)
}

fn Search.harm_after_move(self, at: u32, subject: Subject, to: Subject, edit gauge: Gauge) -> Harm {
  gauge.harm(@books[at], it => if it == subject { to } else { @parents[it] })
}
