// Runs the move, and keeps it together with the inputs that it came from.
import ./decisions { Decisions }
import ./effects { Effects }
import ./input { Records, Terms }
import ./migration { Migration, migrate }
import ./thesaurus { Subject, places_add_no_route, routes_are_above_tags }
import ./trees { Limit }

// The old catalog, and what becomes of it.
pub type Catalog {
  pub readonly terms: Terms,
  pub readonly records: Records,  // Its books have only the routes that need no struck link.
  pub readonly decisions: Decisions,
  pub readonly moved: Migration,
  pub readonly effects: Effects,
}
  claim @moved.tree.parents.size == @terms.ids.size == @decisions.mended.size()
  claim @moved.new_tags.size == @records.books.size
  claim every tags in @moved.new_tags {
    every tag in tags { @moved.tree.survives(tag) }
  }
  // Each placed subject is in the tree, with just the parent that it was given.
  claim every subject, place in @decisions.places {
    @moved.tree.survives(subject) and @moved.tree.parents[subject] == place
  }

// Fails if a placed subject would be over the depth limit.
pub fn Catalog.new(
  take terms: Terms,
  take records: Records,
  take decisions: Decisions,
  max_depth: Limit,
) -> Catalog {
  proved require every book in records.books { book.is_from(decisions.mended) }
  proved require decisions.are_for(terms.thesaurus)
  claim if (old decisions).places.is_empty() { succeeds }
  claim if succeeds {
    identical(result.terms, old terms)
      and identical(result.records, old records)
      and identical(result.decisions, old decisions)
  }

  // The rows are made from what `migrate` returned, so all of its claims apply to them.
  claim if succeeds {
    placed = result.decisions.mended.with_places(result.decisions.places)
    identical(result.moved, migrate(placed, result.records.books, max_depth))
  }

  // Browsing finds a book only where it did before, by links that weren't struck.
  claim if succeeds {
    every at, book in result.records.books {
      every subject: Subject {
        if result.moved.tree.finds(subject, result.moved.new_tags[at]) {
          any tag in book.tags { result.decisions.mended.is_within(tag, subject) }
        }
      }
    }
  }

  placed = decisions.mended.with_places(decisions.places)
  prove every book in records.books { book.has_all_routes_of(placed) } by {
    places_add_no_route(decisions.mended, decisions.places, placed, book.routes)
  }

  prove every book in records.books {
    every subject: Subject {
      if book.routes.has(subject) {
        any tag in book.tags { decisions.mended.is_within(tag, subject) }
      }
    }
  } by {
    routes_are_above_tags(decisions.mended, book.tags, book.routes, subject)
  }

  moved = migrate(placed, records.books, max_depth)
  decisions.refuse_folded_places(terms, moved.tree)
  effects = Effects.of(moved.tree, records.books, moved.new_tags, book => {
    decisions.given_routes(terms.thesaurus, book)
  })

  Catalog { terms, records, decisions, moved, effects }
}

// The ids of a book's new tags.
pub fn Catalog.tag_ids(self, at: Size) -> List<Str> {
  @moved.new_tags[at].map(tag => @terms.ids[tag][..])
}
