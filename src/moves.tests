// Gives a random catalog to the real code. It's kept out of worlds.tests, which calls none.
import ./books { Book }
import ./migration { Migration, migrate }
import ./thesaurus { Thesaurus }
import ./worlds { World }

pub fn books_of(world: World) -> List<Book> {
  web = Thesaurus(world.broader)
  world.books.map(book => Book(web, book.tags, book.limit))
}

pub fn migrated(world: World) -> Migration {
  migrate(Thesaurus(world.broader).with_places(world.places), books_of(world), world.max_depth)
}
