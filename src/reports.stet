// The reports that tell a librarian what the move did. They compare with the thesaurus as it was
// given, struck links and all.
import printf
import ./catalog { Catalog }
import ./effects { Cause, LostRoute, lost_routes }
import ./loops { LoopLink, count_loops, loop_links }
import ./thesaurus { Link }
import ./warnings { suspect_loops }

pub fn browsing_file<E>(catalog: Catalog, add_row: fn([Text]) fails E) {
  add_row([
    "id", "name", "before", "after", "gained", "lost", "lost_to", "kept_by_added_tags",
    "tagged_before", "tagged_after",
  ])
  for at, counts in catalog.effects.by_subject {
    causes =
      Cause.all.filter(it => catalog.effects.books_lost_to(catalog.moved.tree, u32(at), it) > 0)
    add_row([
      catalog.terms.ids[at],
      catalog.terms.names[at],
      "{counts.before}",
      "{counts.after}",
      "{counts.gained}",
      "{counts.lost}",
      causes.map(cause => cause.words).join("|"),
      "{counts.kept_by_added_tags}",
      "{counts.tagged_before}",
      "{counts.tagged_after}",
    ])
  }
}

pub fn lost_routes_file<E>(catalog: Catalog, add_row: fn([Text]) fails E) {
  Catalog { terms, records, decisions, moved, .. } = catalog
  add_row(["book", "subject", "name", "lost_to"])
  for at, book in records.books {
    before = decisions.given_routes(terms.thesaurus, book)
    after = moved.tree.routes_to(moved.new_tags[at])
    for LostRoute { subject, cause } in lost_routes(moved.tree, book, before, after) {
      add_row([records.ids[at], terms.ids[subject], terms.names[subject], cause.words])
    }
  }
}

pub fn loops_file<E>(catalog: Catalog, add_row: fn([Text]) fails E) {
  terms = catalog.terms
  add_row(["loop", "id", "name", "broader", "broader_name", "link"])
  for LoopLink { number, subject, parent } in loop_links(terms.thesaurus) {
    fate = if catalog.decisions.strikes.has(Link { subject, parent }) {
      "struck"
    } else if catalog.moved.tree.parents[subject] == parent {
      "kept"
    } else {
      "cut"
    }

    add_row([
      "{number}",
      terms.ids[subject],
      terms.names[subject],
      terms.ids[parent],
      terms.names[parent],
      fate,
    ])
  }
}

pub fn summary(catalog: Catalog, shows_decisions: Bool) -> List<Text> {
  Catalog { terms, records, decisions, moved, effects } = catalog
  folded = terms.thesaurus.subjects().count(subject => not moved.tree.survives(subject))
  counts = effects.by_subject
  var lines: List<Text> = [
    "Subjects: {terms.ids.size - folded} in the tree, {folded} folded",
    "Loops broken: {count_loops(terms.thesaurus)}",
  ]

  lines.append(loop_warnings(catalog))
  if shows_decisions {
    lines.push("Decisions: {decisions.strikes.size} struck, {decisions.places.size} placed")
  }

  lines.append([
    "Books: {records.books.size} in all, {effects.books_added_to} with added tags, "
      + "{effects.books_with_losses} with lost routes",
    "Tags added: {effects.tags_added}",
    "Routes: {counts.sum(it => it.before)} before, {counts.sum(it => it.after)} after",
    "  gained: {counts.sum(it => it.gained)}",
    "  kept by added tags: {counts.sum(it => it.kept_by_added_tags)}",
    "  lost to the depth limit: {effects.routes_lost_to(moved.tree, :depth_limit)}",
    "  lost to tag limits: {effects.routes_lost_to(moved.tree, :tag_limit)}",
  ])

  if shows_decisions {
    lines.push("  lost to struck links: {effects.routes_lost_to(moved.tree, :struck_link)}")
  }

  lines
}

fn loop_warnings(catalog: Catalog) -> List<Text> {
  suspect_loops(catalog.decisions.mended, catalog.moved.tree).map(suspect => {
    id = printf.replace_control_chars(catalog.terms.ids[suspect.first])
    "  check the loop at \"{id}\": {suspect.folded} folded in or below it"
  })
}
