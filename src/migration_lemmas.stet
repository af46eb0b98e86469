// The inductions along the tree that migration's claims rest on.
part of migration

proof fn survivor_is_a_route(
  thesaurus: Thesaurus,
  tree: Tree,
  routes: [Subject],
  subject: Subject,
) {
  require tree.follows(thesaurus), thesaurus.has_all_broader(routes), routes.has(subject)
  claim subject < tree.survivors.size and routes.has(tree.survivors[subject])
  decreases tree.depths.get(subject) else 0

  if tree.parents[subject] is some(parent) { survivor_is_a_route(thesaurus, tree, routes, parent) }
}

proof fn path_has_only_routes(
  thesaurus: Thesaurus,
  tree: Tree,
  routes: [Subject],
  subject: Subject,
) {
  require tree.follows(thesaurus), thesaurus.has_all_broader(routes), routes.has(subject)
  require tree.survives(subject)
  claim every top: Subject {
    if tree.is_within(subject, top) { routes.has(top) and tree.survives(top) }
  }

  decreases tree.depths.get(subject) else 0

  if tree.parents[subject] is some(parent) { path_has_only_routes(thesaurus, tree, routes, parent) }
}

proof fn no_route_is_below_needed(
  thesaurus: Thesaurus,
  tree: Tree,
  book: Book,
  route: Subject,
  needed: Subject,
) {
  require tree.follows(thesaurus), thesaurus.has_all_broader(book.routes), book.needs(tree, needed)
  require book.routes.has(route), tree.survives(route), tree.is_within(route, needed)
  claim route == needed
  decreases tree.depths[route]

  if route != needed and tree.parents[route] is some(parent) {
    no_route_is_below_needed(thesaurus, tree, book, parent, needed)
  }
}

proof fn needed_tags_are_needed(thesaurus: Thesaurus, tree: Tree, book: Book, tags: [Subject]) {
  require tree.follows(thesaurus), thesaurus.has_all_broader(book.routes)
  require book.may_have(tree, tags), book.keeps_routes(tree, tags)
  claim book.has_needed(tree, tags)

  prove every route in book.routes {
    if book.needs(tree, route) { tags.has(route) }
  } by {
    if tags.first_where(tag => tree.is_within(tag, route)) is some(found) {
      no_route_is_below_needed(thesaurus, tree, book, found, route)
    }
  }
}
