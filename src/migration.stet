// The whole move, from a thesaurus and its books to a tree and their new tags.
import ./books { Book }
import ./parents { choose_tree }
import ./thesaurus { Subject, Thesaurus }
import ./trees { Limit, Tree }

// `new_tags` is in the order of the books.
pub type Migration { pub readonly tree: Tree, pub readonly new_tags: List<List<Subject>> }

pub fn migrate(thesaurus: Thesaurus, books: [Book], max_depth: Limit) -> Migration {
  tree = choose_tree(thesaurus, books, max_depth)
  new_tags = books.map(book => book.new_tags(tree))
  Migration { tree, new_tags }
}
