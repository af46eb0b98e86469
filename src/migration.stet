// The whole move, from a thesaurus and its books to a tree and their new tags.
part migration_lemmas

import ./books { Book, needed_tags_suffice }
import ./parents { choose_tree }
import ./thesaurus { Subject, Thesaurus }
import ./trees { Limit, Tree }

// `new_tags` is in the order of the books.
pub type Migration { pub readonly tree: Tree, pub readonly new_tags: List<List<Subject>> }

pub fn migrate(thesaurus: Thesaurus, books: [Book], max_depth: Limit) -> Migration {
  proved require every book in books { book.has_all_routes_of(thesaurus) }
  claim result.tree.follows(thesaurus) and result.tree.max_depth == max_depth
  claim result.new_tags.size == books.size

  // A subject is only left at the top if it had nothing above it, or it's the one top of its loop.
  claim result.tree.has_only_forced_tops(thesaurus)

  // A subject is folded only if every way down to it from a top is over the depth limit.
  claim result.tree.folds_only_if_forced(thesaurus)

  // No book has more tags than its limit, or a tag for a folded subject.
  claim every at, book in books {
    result.new_tags[at].size <= book.tag_limit and book.may_have(result.tree, result.new_tags[at])
  }

  // No book appears under a subject that it couldn't be reached from before.
  claim every at, book in books {
    every subject: Subject {
      if result.tree.finds(subject, result.new_tags[at]) { book.routes.has(subject) }
    }
  }

  // A book keeps every route from a surviving subject, if any tags within its limit could.
  claim every at, book in books { loses_only_if_forced(result.tree, book, result.new_tags[at]) }

  // No tags within its limit would keep more of its own subjects, or as many and more routes.
  claim every at, book in books { book.has_best_tags(result.tree, result.new_tags[at]) }

  // No tag is repeated or added without need, and a book only gives one up when it's at its limit.
  claim every at, book in books {
    result.new_tags[at].all_distinct(tag => tag)
      and book.changes_only_as_needed(result.tree, result.new_tags[at])
  }

  tree = choose_tree(thesaurus, books, max_depth)
  new_tags = books.map(book => retag(thesaurus, tree, book))
  Migration { tree, new_tags }
}

spec fn loses_only_if_forced(tree: Tree, book: Book, tags: [Subject]) -> Bool {
  book.keeps_routes(tree, tags) or every other: List<Subject> {
    if book.may_have(tree, other) and book.keeps_routes(tree, other) { other.size > book.tag_limit }
  }
}

fn retag(thesaurus: Thesaurus, tree: Tree, book: Book) -> List<Subject> {
  proved require tree.follows(thesaurus) and book.has_all_routes_of(thesaurus)
  claim result.size <= book.tag_limit and book.may_have(tree, result)
  claim loses_only_if_forced(tree, book, result)
  claim book.has_best_tags(tree, result)
  claim result.all_distinct(tag => tag) and book.changes_only_as_needed(tree, result)
  claim every subject: Subject {
    if tree.finds(subject, result) { book.routes.has(subject) }
  }

  prove every tag in book.tags {
    tag < tree.survivors.size and book.routes.has(tree.survivors[tag])
  } by {
    survivor_is_a_route(thesaurus, tree, book.routes, tag)
  }

  prove every route in book.routes {
    every top: Subject {
      if tree.survives(route) and tree.is_within(route, top) { book.routes.has(top) }
    }
  } by {
    if tree.survives(route) { path_has_only_routes(thesaurus, tree, book.routes, route) }
  }

  tags = book.new_tags(tree)
  prove if book.has_needed(tree, tags) { book.keeps_routes(tree, tags) } by {
    needed_tags_suffice(tree, book, tags)
  }

  prove every other: List<Subject> {
    if book.may_have(tree, other) and book.keeps_routes(tree, other) {
      book.has_needed(tree, other)
    }
  } by {
    needed_tags_are_needed(thesaurus, tree, book, other)
  }

  tags
}
