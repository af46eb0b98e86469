// What the move does to browsing. It's measured by browsing the tree from each book's new tags, and
// takes nothing on trust from the code that chose them.
import ./books { Book }
import ./thesaurus { Subject }
import ./trees { Tree }

pub table Cause | words: Str {
  depth_limit   | "depth limit"
  tag_limit     | "tag limit"
}

// The limit that's to blame for any book that's lost from this subject.
pub fn cause_of_loss(tree: Tree, subject: Subject) -> Cause {
  if tree.survives(subject) { :tag_limit } else { :depth_limit }
}

pub fn lost_routes(book: Book, new_routes: Set<Subject>) -> List<Subject> {
  book.routes.filter(subject => not new_routes.has(subject))
}

// Numbers of books, for one subject.
pub data Counts {
  before: Int = 0,
  after: Int = 0,
  gained: Int = 0,
  lost: Int = 0,
  kept_by_added_tags: Int = 0,
  tagged_before: Int = 0,
  tagged_after: Int = 0,
}

pub data Effects {
  by_subject: List<Counts>,
  tags_added: Int = 0,
  books_added_to: Int = 0,
  books_with_losses: Int = 0,
}

pub fn Effects.of(tree: Tree, books: [Book], new_tags: [List<Subject>]) -> Effects {
  var effects = Effects { by_subject: List.filled(tree.parents.size, Counts {}) }
  for at, book in books { effects.add(tree, book, new_tags[at]) }
  effects
}

fn Effects.add(edit self, tree: Tree, book: Book, new_tags: [Subject]) {
  own = book.own_subjects(tree)
  (routes, unaided_routes) = (tree.routes_to(new_tags), tree.routes_to(own.keys()))
  old_routes = Set.of(book.routes)
  lost = lost_routes(book, routes)

  for tag in book.tags { @by_subject[tag].tagged_before += 1 }
  for tag in new_tags { @by_subject[tag].tagged_after += 1 }
  for subject in book.routes { @by_subject[subject].before += 1 }
  for subject in lost { @by_subject[subject].lost += 1 }
  for subject in routes {
    edit counts = @by_subject[subject]
    counts.after += 1
    if not old_routes.has(subject) { counts.gained += 1 }
    if not unaided_routes.has(subject) { counts.kept_by_added_tags += 1 }
  }

  added = new_tags.count(tag => not own.has(tag))
  @tags_added += added
  if added > 0 { @books_added_to += 1 }
  if not lost.is_empty() { @books_with_losses += 1 }
}

pub fn Effects.routes_lost_to(self, tree: Tree, cause: Cause) -> Int {
  var total = 0
  for at, counts in @by_subject {
    if cause_of_loss(tree, u32(at)) == cause { total += counts.lost }
  }

  total
}
