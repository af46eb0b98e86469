// The inductions along the tree that migration's claims rest on.
part of migration

proof fn survivor_is_a_route(
  thesaurus: Thesaurus,
  tree: Tree,
  routes: [Subject],
  subject: Subject,
) {
  require tree.follows(thesaurus), thesaurus.has_all_broader(routes), routes.has(subject)
  claim subject < tree.survivors.size and routes.has(tree.survivors[subject])
  decreases tree.depths.get(subject) else 0

  if tree.parents[subject] is some(parent) { survivor_is_a_route(thesaurus, tree, routes, parent) }
}

proof fn path_has_only_routes(
  thesaurus: Thesaurus,
  tree: Tree,
  routes: [Subject],
  subject: Subject,
) {
  require tree.follows(thesaurus), thesaurus.has_all_broader(routes), routes.has(subject)
  claim every top: Subject {
    if tree.is_within(subject, top) { routes.has(top) }
  }

  decreases tree.depths.get(subject) else 0

  if tree.parents[subject] is some(parent) { path_has_only_routes(thesaurus, tree, routes, parent) }
}

proof fn finds_only_routes(thesaurus: Thesaurus, tree: Tree, routes: [Subject], tags: [Subject]) {
  require tree.follows(thesaurus), thesaurus.has_all_broader(routes)
  require every tag in tags { routes.has(tag) }
  claim every top: Subject {
    if tree.finds(top, tags) { routes.has(top) }
  }

  prove every top: Subject {
    if tree.finds(top, tags) { routes.has(top) }
  } by {
    if tags.first_where(tag => tree.is_within(tag, top)) is some(found) {
      path_has_only_routes(thesaurus, tree, routes, found)
    }
  }
}
