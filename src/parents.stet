// Chooses each subject's one parent.
import ./books { Book }
import ./shallowest { shallowest_tree }
import ./thesaurus { Subject, Thesaurus }
import ./trees { Limit, Tree }

// Starts from the shallowest tree, which folds only what it must. Then it moves one subject at a
// time to a parent that suits the books better, while it can do that without folding any more.
pub fn choose_tree(thesaurus: Thesaurus, books: [Book], max_depth: Limit) -> Tree {
  claim result.follows(thesaurus) and result.max_depth == max_depth

  start = shallowest_tree(thesaurus, books, max_depth)
  var search = Search(thesaurus, books, start)
  while search.improve_each() {}

  parents = thesaurus.subjects().map(subject => search.parents[subject] else start.parents[subject])
  checked_tree(thesaurus, parents, max_depth)
}

fn checked_tree(thesaurus: Thesaurus, parents: [Subject?], max_depth: Limit) -> Tree {
  claim result.follows(thesaurus) and result.max_depth == max_depth

  tree = Tree.of(parents, max_depth) else panic("the chosen parents have a loop")
  if not tree.follows(thesaurus) { panic("a chosen parent wasn't a broader subject") }
  tree
}

// How many tags a book needs to keep its routes, and how many of those it doesn't have yet.
data Need { tags: Int, added: Int }

// How a tree affects the books. The fields are compared in this order, and less is better.
data Harm {
  books_over_limit: Int = 0,
  tags_over_limit: Int = 0,
  books_added_to: Int = 0,
  tags_added: Int = 0,
}

Harm is Ordered

fn Harm.add(edit self, need: Need, tag_limit: Limit) {
  if need.tags > tag_limit {
    @books_over_limit += 1
    @tags_over_limit += need.tags - tag_limit
  }

  if need.added > 0 { @books_added_to += 1 }
  @tags_added += need.added
}

type Search {
  thesaurus: read Thesaurus,
  books: [Book],
  start: read Tree,              // No move changes which subjects are folded, or into what.
  parents: List<Subject?>,       // A folded subject has none here.
  needs: List<Need>,             // These are by book.
  books_under: List<List<u32>>,  // This is only filled in for the subjects that have a choice.
}

fn Search.new(thesaurus: Thesaurus, books: [Book], start: Tree) -> Search {
  parents = thesaurus.subjects()
    .map(subject => if start.survives(subject) { start.parents[subject] } else { none })
  has_choice = thesaurus.subjects().map(subject => {
    parents[subject] is not none
      and thesaurus.broader[subject].count(parent => start.survives(parent)) > 1
  })

  var needs = List<Need>(), books_under = List.filled(thesaurus.size(), List<u32>())
  for at, book in books {
    (needed, own) = (book.needed_tags(start), book.own_subjects(start))
    needs.push(Need { tags: needed.size, added: needed.count(tag => not own.has(tag)) })
    for subject in book.routes {
      if has_choice[subject] { books_under[subject].push(u32(at)) }
    }
  }

  Search { thesaurus, books, start, parents, needs, books_under }
}

// Returns whether any subject moved. Each move lessens the harm, so the moves come to an end.
fn Search.improve_each(edit self) -> Bool {
  var has_moved = false
  for subject in @thesaurus.subjects() {
    if @better_parent(subject) is some(parent) {
      for at in @books_under[subject] { @needs[at] = @need_after_move(at, subject, parent) }
      @parents[subject] = parent
      has_moved = true
    }
  }

  has_moved
}

fn Search.better_parent(self, subject: Subject) -> Subject? {
  affected = @books_under[subject]
  if affected.is_empty() { return none }

  var best: Subject? = none, least = Harm {}
  for at in affected { least.add(@needs[at], @books[at].tag_limit) }
  for parent in @thesaurus.broader[subject] {
    if @parents[subject] == parent or not @fits_under(subject, parent) { continue }
    var harm = Harm {}
    for at in affected {
      harm.add(@need_after_move(at, subject, parent), @books[at].tag_limit)
    }

    if harm < least { (best, least) = (parent, harm) }
  }

  best
}

// Whether the subject and all that's below it can go there with no loop and no folding.
fn Search.fits_under(self, subject: Subject, parent: Subject) -> Bool {
  if not @start.survives(parent) { return false }

  var depth = 0, above: Subject? = parent
  while above is some(at) {
    if at == subject { return false }
    depth += 1
    above = @parents[at]
  }

  var level: List<Subject> = [subject]
  while not level.is_empty() {
    if depth >= @start.max_depth { return false }
    depth += 1
    level = level.flat_map(at => @thesaurus.narrower[at].filter(child => @parents[child] == at))
  }

  true
}

// A move only changes whether the old parent and the new one need tags. Each needs one when it
// doesn't have the subject, unless it has another of the book's routes directly below it.
fn Search.need_after_move(self, at: u32, subject: Subject, to: Subject) -> Need {
  from = @parents[subject] else panic("a top never moves")
  book = @books[at]
  var need = @needs[at]
  for (parent, change) in [(from, 1), (to, -1)] {
    if book.routes.any(route => route != subject and @parents[route] == parent) { continue }
    need.tags += change
    if not book.tags.any(tag => @start.survivors[tag] == parent) { need.added += change }
  }

  need
}
