// Random catalogs, and a slow model of browsing them that calls none of the real code.
import random
import ./thesaurus { Subject }
import ./trees { Limit }

pub data OldBook { tags: List<Subject>, limit: Limit }

pub data World {
  broader: List<List<Subject>>,
  books: List<OldBook>,
  max_depth: Limit,
  places: Map<Subject, Subject?> = Map(),
}

// Any subject may be above any other, or itself, and links and tags may repeat.
pub fn World.small(seed: u64) -> World {
  var rng = random.new(seed)
  size = 1 + rng.below(8)
  var world = World { broader: [], books: [], max_depth: 1 + rng.below(4) }
  for _ in 0..size { world.broader.push(some_subjects(edit rng, size)) }
  for _ in 0..rng.below(7) {
    world.books.push(OldBook { tags: some_subjects(edit rng, size), limit: 1 + rng.below(4) })
  }

  world
}

// Up to 60 subjects, with a depth limit of up to 12. They're mostly in long chains, which have a
// few shortcuts, loops and tops, and the file lists them in any order.
pub fn World.large(seed: u64) -> World {
  var rng = random.new(seed)
  size = 9 + rng.below(52)
  var order = List.filled_by(size, at => u32(at)), broader = List.filled(size, List<Subject>())
  rng.shuffle(edit order)
  (stride, link_rarity) = (1 + rng.below(6), 1 + rng.below(6))
  for at in 0..size {
    edit parents = broader[order[at]]
    if at > 0 and rng.below(12) > 0 { parents.push(order[max(at - 1 - rng.below(stride), 0)]) }
    if rng.below(link_rarity) == 0 { parents.push(order[rng.below(at + 1)]) }
    if rng.below(2 * link_rarity) == 0 { parents.push(order[min(at + rng.below(8), size - 1)]) }
  }

  var world = World { broader, books: [], max_depth: 1 + rng.below(12) }
  for _ in 0..rng.below(12) {
    world.books.push(OldBook { tags: some_subjects(edit rng, size), limit: 1 + rng.below(8) })
  }

  world
}

// A strict tree whose subjects also list some of those further above them. Both limits are as
// tight as they can be without forcing any change.
pub fn World.tree_with_shortcuts(seed: u64) -> World {
  var rng = random.new(seed)
  size = 1 + rng.below(30)
  var order = List.filled_by(size, at => u32(at))
  rng.shuffle(edit order)
  var world = World { broader: List.filled(size, List<Subject>()), books: [], max_depth: 1 }
  for at in 1..size {
    parent = order[max(at - 1 - rng.below(4), 0)]
    higher = above(world.broader, [parent]).keys()
    var listed = higher.filter(it => it == parent or rng.below(3) == 0)
    rng.shuffle(edit listed)
    world.broader[order[at]] = listed
    world.max_depth = max(world.max_depth, higher.size + 1)
  }

  for _ in 0..rng.below(7) {
    tags = some_subjects(edit rng, size)
    world.books.push(OldBook { tags, limit: max(Set.of(tags).size, 1) })
  }

  world
}

// Leaves out some of the links.
pub fn World.with_strikes(take self, seed: u64) -> World {
  var rng = random.new(seed +% 1)
  rarity = 2 + rng.below(12)
  for edit parents in @broader {
    for parent in Set.of(parents) {
      if rng.below(rarity) == 0 { parents.retain(it => it != parent) }
    }
  }

  self
}

// Places some subjects at the top or under any other that's above them, but never in a circle.
pub fn World.with_places(take self, seed: u64) -> World {
  var rng = random.new(~seed), placed = List.filled(@broader.size, List<Subject>())
  rarity = 2 + rng.below(5)
  for subject in @subjects() {
    if rng.below(rarity) > 0 { continue }
    higher = above(@broader, [subject]).keys().filter(it => not above(placed, [it]).has(subject))
    parent = higher.get(rng.below(higher.size + 1))
    @places[subject] = parent
    placed[subject] = as_links([parent])[0]
  }

  self
}

// The links that tops and folding go by.
pub fn World.placed_links(self) -> List<List<Subject>> {
  @subjects().map(subject => {
    if @places.get(subject) is some(parent) { as_links([parent])[0] } else { @broader[subject] }
  })
}

fn some_subjects(edit rng: random.Rng, size: Int) -> List<Subject> {
  count = rng.below(4)
  List.filled_by(count, _ => u32(rng.below(size)))
}

pub fn World.subjects(self) -> List<Subject> { List.filled_by(@broader.size, at => u32(at)) }

// The subjects that are at most `steps` links above one of the tags.
pub fn above(
  links: [List<Subject>],
  tags: [Subject],
  steps: Int = Int.max_value(),
) -> Set<Subject> {
  var found = Set.of(tags)
  for _ in 0..steps {
    before = found.keys()
    for subject in before { found.extend(links[subject]) }
    if found.size == before.size { break }
  }

  found
}

pub fn as_links(parents: [Subject?]) -> List<List<Subject>> {
  parents.map(parent => [parent].filter_map(link => link))
}

pub fn World.within_reach_of(self, tops: [Subject]) -> Set<Subject> {
  links = @placed_links()
  Set.of(
    @subjects().filter(subject => above(links, [subject], @max_depth - 1).any(at => tops.has(at)))
  )
}
