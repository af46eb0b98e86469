// Measures what a choice of parents would do to a book, without building the tree or its tags.
import ./books { Book }
import ./thesaurus { Subject }

// How many books lose routes to their tag limits, how many of those routes are from their own
// subjects, and how many there are in all.
pub data Loss { books: Int = 0, own: Int = 0, routes: Int = 0 }

// How a tree affects some books. The fields are compared in order, and less is better.
pub data Harm { loss: Loss = Loss {}, books_added_to: Int = 0, tags_added: Int = 0 }

Loss is Ordered
Harm is Ordered

pub fn Harm.add(edit self, other: Harm) {
  @loss.books += other.loss.books
  @loss.own += other.loss.own
  @loss.routes += other.loss.routes
  @books_added_to += other.books_added_to
  @tags_added += other.tags_added
}

// A branch is the routes that one needed tag keeps and no better tag does. It's worth 1 for each,
// and this much more for each of the book's own subjects, which outweighs any number of routes.
const own_bonus = 1 << 32

// One of the book's routes, on the way up from its needed tags.
data Junction {
  is_own: Bool = false,
  waiting: u32 = 0,  // How many branches have yet to arrive from below.
  best: Int = 0,     // The worth of the best of those that have.
}

pub type Gauge {
  survivors: [Subject],
  junctions: List<Junction>,  // These are by subject, and are all blank between books.
  needed: List<Subject> = [],
  branches: List<Int> = [],
}

pub fn Gauge.new(survivors: [Subject]) -> Gauge {
  Gauge { survivors, junctions: List.filled(survivors.size, Junction {}) }
}

// `parent_of` gives none for a top or a folded subject.
pub fn Gauge.harm(edit self, book: Book, parent_of: fn(Subject) -> Subject?) -> Harm {
  for tag in book.tags { @junctions[@survivors[tag]].is_own = true }
  for route in book.routes {
    if parent_of(route) is some(parent) { @junctions[parent].waiting += 1 }
  }

  var harm = Harm {}
  @needed.clear()
  for route in book.routes {
    if @junctions[route].waiting > 0 or @survivors[route] != route { continue }
    @needed.push(route)
    if not @junctions[route].is_own { harm.tags_added += 1 }
  }

  if harm.tags_added > 0 { harm.books_added_to = 1 }
  if @needed.size > book.tag_limit { harm.loss = @loss(@needed.size - book.tag_limit, parent_of) }
  for route in book.routes { @junctions[route] = Junction {} }
  harm
}

// A book that's short of room gives up its least branches.
fn Gauge.loss(edit self, tags_over_limit: Int, parent_of: fn(Subject) -> Subject?) -> Loss {
  @branches.clear()
  for at in 0..@needed.size { @climb(@needed[at], parent_of) }
  @branches.sort()

  lost = @branches[..tags_over_limit].sum()
  Loss { books: 1, own: lost / own_bonus, routes: lost % own_bonus }
}

// Goes up from a needed tag, and lists the branches that end on the way. Where they meet, only the
// best goes on, once they've all arrived.
fn Gauge.climb(edit self, tag: Subject, parent_of: fn(Subject) -> Subject?) {
  var at = tag
  while @junctions[at].waiting == 0 {
    branch = @junctions[at].best + 1 + if @junctions[at].is_own { own_bonus } else { 0 }
    at = parent_of(at) else {
      @branches.push(branch)
      return
    }

    edit junction = @junctions[at]
    if junction.best > 0 { @branches.push(min(branch, junction.best)) }
    junction.best = max(branch, junction.best)
    junction.waiting -= 1
  }
}
