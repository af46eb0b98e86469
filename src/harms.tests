import ./moves { books_of, migrated }
import ./worlds { World, above, as_links }

test "the loss that's measured is the one that the book's new tags give" {
  for seed in 0..500 {
    world = World.large(u64(seed))
    moved = migrated(world)
    tree = moved.tree
    var gauge = Gauge(tree.survivors)
    for at, book in books_of(world) {
      kept = above(as_links(tree.parents), moved.new_tags[at])
      lost = book.routes.filter(route => tree.survives(route) and not kept.has(route))
      harm = gauge.harm(book, it => tree.surviving_parent(it))
      expect harm.loss == Loss {
        books: min(lost.size, 1),
        own: lost.count(route => book.own_subjects(tree).has(route)),
        routes: lost.size,
      }
    }
  }
}
