// Checks the rules on random catalogs, against a slow model that calls none of the real code.
import ./moves { migrated }
import ./worlds { World, above, as_links }

fn for_each_world(check: fn(World, Migration)) {
  small = List.filled_by(3000, seed => World.small(u64(seed)))
  large = List.filled_by(500, seed => World.large(u64(seed)))
  unplaced = small[..1000] + large[..200]
  placed = List.filled_by(unplaced.size, at => unplaced[at].with_places(u64(at)))
  for world in small + large + placed { check(world, migrated(world)) }
}

test "the worlds have deep folding, long loops with no way out, and full books with many tags" {
  var deep = 0, looped = 0, full = 0
  for_each_world((world, moved) => {
    surviving = world.surviving(moved.tree.parents)
    if world.max_depth > 6 and surviving.size < world.broader.size { deep += 1 }
    for at, parent in moved.tree.parents {
      if parent is none and above(world.broader, [u32(at)]).size > 8 { looped += 1 }
    }

    for at, book in world.books {
      kept = above(as_links(moved.tree.parents), moved.new_tags[at])
      possible = above(world.broader, book.tags).intersection(surviving)
      if book.limit > 4 and kept != possible { full += 1 }
    }
  })

  expect deep >= 10 and looped >= 10 and full >= 10
}

test "the worlds have places in loops with no way out, and far above their subjects" {
  var looped = 0, far = 0
  for_each_world((world, moved) => {
    for subject, place in world.places {
      parent = place else continue
      if not world.broader[subject].has(parent) { far += 1 }
      top = moved.tree.path_from(subject).last() else panic("a path has its own subject")
      if above(world.placed_links(), [top]).has(subject) { looped += 1 }
    }
  })

  expect looped >= 50 and far >= 50
}

test "a placed subject has the parent that it was given, and any other has one of its old ones" {
  for_each_world((world, moved) => {
    for at, parent in moved.tree.parents {
      if world.places.get(u32(at)) is some(place) {
        expect parent == place
      } else if parent is some(chosen) {
        expect world.broader[at].has(chosen)
      }
    }
  })
}

fn World.surviving(self, parents: [Subject?]) -> Set<Subject> {
  links = as_links(parents)
  Set.of(@subjects().filter(subject => {
    above(links, [subject], @max_depth - 1).any(at => parents[at] is none)
  }))
}

fn subsets(subjects: Set<Subject>) -> List<List<Subject>> {
  var all: List<List<Subject>> = [[]]
  for subject in subjects { all.append(all.map(subset => subset + [subject])) }
  all
}

test "the tree has no loops, and every subject leads to one survivor at or above it" {
  for_each_world((world, moved) => {
    surviving = world.surviving(moved.tree.parents)
    for subject in world.subjects() {
      path = above(as_links(moved.tree.parents), [subject])
      expect path.any(at => moved.tree.parents[at] is none)
      expect path.difference(above(world.broader, [subject])).is_empty()

      survivor = moved.tree.survivors[subject]
      expect above(as_links(moved.tree.parents), [survivor]) == path.intersection(surviving)
    }
  })
}

test "a subject is folded only if it's too far from every top" {
  for_each_world((world, moved) => {
    tops = world.subjects().filter(subject => moved.tree.parents[subject] is none)
    expect world.surviving(moved.tree.parents) == world.within_reach_of(tops)
  })
}

test "a folded subject leads to one of its nearest survivors" {
  for_each_world((world, moved) => {
    surviving = world.surviving(moved.tree.parents)
    links = world.placed_links()
    for subject in world.subjects() {
      var steps = 0
      while not above(links, [subject], steps).any(at => surviving.has(at)) { steps += 1 }
      expect above(links, [subject], steps).has(moved.tree.survivors[subject])
    }
  })
}

test "only a closed loop is given a top, and no other top for it would fold fewer routes" {
  for_each_world((world, moved) => {
    tops = world.subjects().filter(subject => moved.tree.parents[subject] is none)
    links = world.placed_links()
    for top in tops {
      for other in above(links, [top]) {
        expect above(links, [other]).has(top) and tops.has(other) == (other == top)
        if world.places.has(other) { continue }
        swapped = tops.map(at => if at == top { other } else { at })
        expect world.routes_within_reach(swapped) <= world.routes_within_reach(tops)
      }
    }
  })
}

fn World.routes_within_reach(self, tops: [Subject]) -> Int {
  surviving = @within_reach_of(tops)
  @books.sum(book => above(@broader, book.tags).intersection(surviving).size)
}

test "a book gains no route, and no tags within its limit would do better" {
  for_each_world((world, moved) => {
    links = as_links(moved.tree.parents)
    for at, book in world.books {
      possible = above(world.broader, book.tags).intersection(world.surviving(moved.tree.parents))
      own = Set.of(book.tags.map(tag => moved.tree.survivors[tag]))
      tags = moved.new_tags[at]
      kept = above(links, tags)
      expect Set.of(tags).size == tags.size <= book.limit
      expect kept.difference(possible).is_empty()
      expect tags.size == book.limit or (kept == possible and own.all(tag => tags.has(tag)))
      for tag in tags {
        expect own.has(tag) or above(links, tags.filter(other => other != tag)) != kept
      }

      worth = world.subjects().map(subject => if own.has(subject) { 1 + links.size } else { 1 })
      best = best_worths(moved.tree.parents, possible.keys(), worth, none, book.limit)
      expect kept.keys().sum(subject => worth[subject]) == best[book.limit]

      if possible.size > 8 { continue }  // There are too many sets of tags to try them all as well.
      for other in subsets(possible).filter(subset => subset.size <= book.limit) {
        rival = above(links, other)
        expect (rival.intersection(own).size, rival.size)
          <= (kept.intersection(own).size, kept.size)
      }
    }
  })
}

// The most that the routes below `parent` can be worth, with each number of tags up to `limit`.
fn best_worths(
  parents: [Subject?],
  routes: [Subject],
  worth: [Int],
  parent: Subject?,
  limit: Int,
) -> List<Int> {
  var best = List.filled(limit + 1, 0)
  for child in routes.filter(route => parents[route] == parent) {
    below = best_worths(parents, routes, worth, child, limit)
    for count in reverse 0..=limit {
      for spent in 1..=count {
        best[count] = max(best[count], best[count - spent] + worth[child] + below[spent])
      }
    }
  }

  best
}

// Books that lose routes, own subjects lost, routes lost, books that need more tags, and tags to
// add.
fn World.harm(self, parents: [Subject?], survivors: [Subject]) -> List<Int> {
  var own_lost = 0, lost = List<Int>(), added = List<Int>()
  worths = @worths(parents, survivors)
  for at, book in @books {
    own = Set.of(book.tags.map(tag => survivors[tag]))
    routes = above(@broader, book.tags).intersection(@surviving(parents)).keys()
    needed = routes.filter(route => not routes.any(other => parents[other] == route))
    own_lost += own.size - worths[at] / own_worth
    lost.push(routes.size - worths[at] % own_worth)
    added.push(needed.count(route => not own.has(route)))
  }

  [lost.count(n => n > 0), own_lost, lost.sum(), added.count(n => n > 0), added.sum()]
}

test "no change of one parent would be better for the books" {
  for_each_world((world, moved) => {
    tree = moved.tree
    surviving = world.surviving(tree.parents)
    harm = world.harm(tree.parents, tree.survivors)
    for subject in surviving {
      if world.places.has(subject) { continue }
      for parent in world.broader[subject] {
        var changed = copy tree.parents
        changed[subject] = parent
        if world.surviving(changed) == surviving {
          expect harm <= world.harm(changed, tree.survivors)
        }
      }
    }
  })
}

const own_worth = 1000  // This is more than any world has subjects.

// For each book, what the best tags in this tree would be worth.
fn World.worths(self, parents: [Subject?], survivors: [Subject]) -> List<Int> {
  surviving = @surviving(parents)
  @books.map(book => {
    own = book.tags.map(tag => survivors[tag])
    worth = @subjects().map(subject => if own.has(subject) { 1 + own_worth } else { 1 })
    possible = above(@broader, book.tags).intersection(surviving).keys()
    best_worths(parents, possible, worth, none, book.limit)[book.limit]
  })
}

// Whether the changed tree folds the same subjects, and is better for a book and worse for none.
fn World.is_plainly_better(self, changed: [Subject?], tree: Tree) -> Bool {
  if @surviving(changed) != @surviving(tree.parents) { return false }
  (before, after) = (@worths(tree.parents, tree.survivors), @worths(changed, tree.survivors))
  after != before and every at, worth in after { worth >= before[at] }
}

test "no change of one parent would save a book a route at no cost to the others" {
  for_each_world((world, moved) => {
    for subject in world.surviving(moved.tree.parents) {
      if world.places.has(subject) { continue }
      for parent in world.broader[subject].filter(it => moved.tree.parents[subject] != it) {
        var changed = copy moved.tree.parents
        changed[subject] = parent
        expect not world.is_plainly_better(changed, moved.tree)
      }
    }
  })
}

test "a tree with redundant links to higher subjects costs no book a route or a tag" {
  for seed in 0..500 {
    world = World.tree_with_shortcuts(u64(seed))
    moved = migrated(world)
    for at, book in world.books {
      expect moved.new_tags[at] == Set.of(book.tags).keys()
      expect above(as_links(moved.tree.parents), book.tags) == above(world.broader, book.tags)
    }
  }
}

test "no other top for a loop would save a book a route at no cost to the others" {
  for_each_world((world, moved) => {
    for top in world.subjects().filter(subject => moved.tree.parents[subject] is none) {
      for other in above(world.placed_links(), [top]) {
        if world.places.has(other) { continue }
        for parent in world.broader[top] {
          var changed = copy moved.tree.parents
          changed[top] = parent
          changed[other] = none
          expect not world.is_plainly_better(changed, moved.tree)
        }
      }
    }
  })
}
