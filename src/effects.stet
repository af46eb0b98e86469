// What the move does to browsing. It's measured by browsing the tree from each book's new tags, and
// takes nothing on trust from the code that chose them.
import ./books { Book }
import ./thesaurus { Subject }
import ./trees { Tree }

pub table Cause | words: Str {
  struck_link   | "struck link"
  depth_limit   | "depth limit"
  tag_limit     | "tag limit"
}

// The limit that's to blame for any loss from this subject that isn't a struck link's.
fn limit_to_blame(tree: Tree, subject: Subject) -> Cause {
  if tree.survives(subject) { :tag_limit } else { :depth_limit }
}

pub data LostRoute { subject: Subject, cause: Cause }

// `given_routes` are the book's own, and any that it only had through struck links.
pub fn lost_routes(
  tree: Tree,
  book: Book,
  given_routes: [Subject],
  new_routes: Set<Subject>,
) -> List<LostRoute> {
  // A strike only takes routes away, so equal sizes mean that it took none. That's so for most
  // books, and saves building two sets for each.
  struck = if given_routes.size == book.routes.size {
    Set<Subject>()
  } else {
    Set.of(given_routes).difference(Set.of(book.routes))
  }

  given_routes.filter(subject => not new_routes.has(subject)).map(subject => LostRoute {
    subject,
    cause: if struck.has(subject) { :struck_link } else { limit_to_blame(tree, subject) },
  })
}

// Numbers of books, for one subject.
pub data Counts {
  before: Int = 0,
  after: Int = 0,
  gained: Int = 0,
  lost: Int = 0,
  lost_to_struck_links: Int = 0,  // These are among the `lost`.
  kept_by_added_tags: Int = 0,
  tagged_before: Int = 0,
  tagged_after: Int = 0,
}

pub data Effects {
  by_subject: List<Counts>,
  tags_added: Int = 0,
  books_added_to: Int = 0,
  books_with_losses: Int = 0,
}

// `given_routes` returns a book's routes in the thesaurus as it was given, before any strike.
pub fn Effects.of(
  tree: Tree,
  books: [Book],
  new_tags: [List<Subject>],
  given_routes: fn(Book) -> List<Subject>,
) -> Effects {
  var effects = Effects { by_subject: List.filled(tree.parents.size, Counts {}) }
  for at, book in books { effects.add(tree, book, given_routes(book), new_tags[at]) }
  effects
}

fn Effects.add(edit self, tree: Tree, book: Book, given_routes: [Subject], new_tags: [Subject]) {
  own = book.own_subjects(tree)
  (routes, unaided_routes) = (tree.routes_to(new_tags), tree.routes_to(own.keys()))
  old_routes = Set.of(given_routes)
  lost = lost_routes(tree, book, given_routes, routes)

  for tag in book.tags { @by_subject[tag].tagged_before += 1 }
  for tag in new_tags { @by_subject[tag].tagged_after += 1 }
  for subject in given_routes { @by_subject[subject].before += 1 }
  for LostRoute { subject, cause } in lost {
    @by_subject[subject].lost += 1
    if cause == :struck_link { @by_subject[subject].lost_to_struck_links += 1 }
  }

  for subject in routes {
    edit counts = @by_subject[subject]
    counts.after += 1
    if not old_routes.has(subject) { counts.gained += 1 }
    if not unaided_routes.has(subject) { counts.kept_by_added_tags += 1 }
  }

  added = new_tags.count(tag => not own.has(tag))
  @tags_added += added
  if added > 0 { @books_added_to += 1 }
  if not lost.is_empty() { @books_with_losses += 1 }
}

pub fn Effects.books_lost_to(self, tree: Tree, subject: Subject, cause: Cause) -> Int {
  counts = @by_subject[subject]
  if cause == :struck_link { return counts.lost_to_struck_links }
  if cause == limit_to_blame(tree, subject) { counts.lost - counts.lost_to_struck_links } else { 0 }
}

pub fn Effects.routes_lost_to(self, tree: Tree, cause: Cause) -> Int {
  var total = 0
  for at in 0..@by_subject.size { total += @books_lost_to(tree, u32(at), cause) }
  total
}
