// The reports that tell a librarian what the move did.
import ./catalog { Catalog }
import ./effects { cause_of_loss, lost_routes }
import ./loops { LoopLink, loop_links }

pub fn browsing_rows<E>(catalog: Catalog, add_row: fn([Text]) fails E) {
  add_row([
    "id", "name", "before", "after", "gained", "lost", "lost_to", "kept_by_added_tags",
    "tagged_before", "tagged_after",
  ])
  for at, counts in catalog.effects.by_subject {
    add_row([
      catalog.terms.ids[at],
      catalog.terms.names[at],
      "{counts.before}",
      "{counts.after}",
      "{counts.gained}",
      "{counts.lost}",
      if counts.lost > 0 { cause_of_loss(catalog.moved.tree, u32(at)).words } else { "" },
      "{counts.kept_by_added_tags}",
      "{counts.tagged_before}",
      "{counts.tagged_after}",
    ])
  }
}

pub fn loss_rows<E>(catalog: Catalog, add_row: fn([Text]) fails E) {
  Catalog { terms, records, moved, .. } = catalog
  add_row(["book", "subject", "name", "lost_to"])
  for at, book in records.books {
    for subject in lost_routes(book, moved.tree.routes_to(moved.new_tags[at])) {
      cause = cause_of_loss(moved.tree, subject)
      add_row([records.ids[at], terms.ids[subject], terms.names[subject], cause.words])
    }
  }
}

pub fn loop_rows<E>(catalog: Catalog, add_row: fn([Text]) fails E) {
  terms = catalog.terms
  add_row(["loop", "id", "name", "broader", "broader_name", "link"])
  for LoopLink { number, subject, parent } in loop_links(terms.thesaurus) {
    fate = if catalog.moved.tree.parents[subject] == parent { "kept" } else { "cut" }
    add_row([
      "{number}",
      terms.ids[subject],
      terms.names[subject],
      terms.ids[parent],
      terms.names[parent],
      fate,
    ])
  }
}

pub fn summary(catalog: Catalog) -> List<Text> {
  Catalog { terms, records, moved, effects, .. } = catalog
  folded = terms.thesaurus.subjects().count(subject => not moved.tree.survives(subject))
  counts = effects.by_subject
  [
    "Subjects: {terms.ids.size - folded} in the tree, {folded} folded",
    "Loops broken: {loop_links(terms.thesaurus).last()?.number else 0}",
    "Books: {records.books.size} in all, {effects.books_added_to} with added tags, "
      + "{effects.books_with_losses} with lost routes",
    "Tags added: {effects.tags_added}",
    "Routes: {counts.sum(it => it.before)} before, {counts.sum(it => it.after)} after",
    "  gained: {counts.sum(it => it.gained)}",
    "  kept by added tags: {counts.sum(it => it.kept_by_added_tags)}",
    "  lost to the depth limit: {effects.routes_lost_to(moved.tree, :depth_limit)}",
    "  lost to tag limits: {effects.routes_lost_to(moved.tree, :tag_limit)}",
  ]
}
