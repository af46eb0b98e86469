// The old thesaurus: a web in which a subject may have several broader subjects, and even loops.
part thesaurus_lemmas

// A subject's position in the thesaurus.
pub type Subject = u32

pub data Link { subject: Subject, parent: Subject }

// The parent that the editors gave each placed subject, or none if they made it a top.
pub type Places = Map<Subject, Subject?>

pub type Thesaurus {
  pub readonly broader: List<List<Subject>>,
  pub readonly narrower: List<List<Subject>>,
  pub readonly placed_under_parent: Set<Subject>,  // None of these can be a top.
}
  claim @narrower.size == @broader.size <= 1 << 32
  claim every subject: Subject {
    every parent: Subject {
      lists(@narrower, parent, subject) == lists(@broader, subject, parent)
    }
  }
  claim every subject in @placed_under_parent {
    subject < @broader.size and @broader[subject].size == 1 and @broader[subject][0] != subject
  }

spec fn lists(links: [List<Subject>], from: Subject, to: Subject) -> Bool {
  from < links.size and links[from].has(to)
}

pub fn Thesaurus.new(take broader: List<List<Subject>>) -> Thesaurus {
  require broader.size <= 1 << 32
  claim result.broader == old broader and result.placed_under_parent.is_empty()

  var narrower = List.filled(broader.size, List<Subject>())
  for at, parents in broader {
    for done, parent in parents {
      invariant every subject: Subject {
        every other: Subject {
          lists(narrower, other, subject)
            == if subject == at {
              parents[..done].has(other)
            } else {
              subject < at and lists(broader, subject, other)
            }
        }
      }

      narrower[parent].push(u32(at))
    }
  }

  Thesaurus { broader, narrower, placed_under_parent: Set() }
}

pub fn Thesaurus.size(self) -> Size { @broader.size }

pub fn Thesaurus.subjects(self) -> List<Subject> { List.filled_by(@size(), at => u32(at)) }

// Returns every link, in the file's order.
pub fn Thesaurus.links(self) -> List<Link> {
  claim every link: Link { result.has(link) == @has_link(link.subject, link.parent) }

  @subjects().flat_map(subject => @broader[subject].map(parent => Link { subject, parent }))
}

// Returns the thesaurus as it would be if it had never had these links.
pub fn Thesaurus.without(self, links: Set<Link>) -> Thesaurus {
  claim result.is_without(self, links)

  Thesaurus(@subjects().map(subject => {
    @broader[subject].filter(parent => not links.has(Link { subject, parent }))
  }))
}

pub spec fn Thesaurus.is_without(self, given: Thesaurus, links: Set<Link>) -> Bool {
  @size() == given.size() and every subject: Subject {
    every parent: Subject {
      @has_link(subject, parent)
        == (given.has_link(subject, parent) and not links.has(Link { subject, parent }))
    }
  }
}

// Whether each place is at the top, or under another subject that's above it.
pub spec fn Thesaurus.allows(self, places: Places) -> Bool {
  every subject, place in places {
    subject < @size()
      and if place is some(parent) { parent != subject and @is_within(subject, parent) }
  }
}

pub spec fn Thesaurus.is_with_places(self, unplaced: Thesaurus, places: Places) -> Bool {
  @size() == unplaced.size() and every subject: Subject {
    @placed_under_parent.has(subject) == (places.get(subject) is some(some(_)))
      and every parent: Subject {
        @has_link(subject, parent)
          == if places.get(subject) is some(place) {
            place == parent
          } else {
            unplaced.has_link(subject, parent)
          }
      }
  }
}

// Returns the thesaurus in which each placed subject has only the link that it was given.
pub fn Thesaurus.with_places(self, places: Places) -> Thesaurus {
  proved require @allows(places)
  claim result.is_with_places(self, places)

  var broader = copy @broader, placed_under_parent = Set<Subject>()
  for at in 0..@size() {
    invariant every it: Subject {
      placed_under_parent.has(it) == (it < at and places.get(it) is some(some(_)))
    }

    invariant every it: Subject {
      it >= broader.size
        or if it < at and places.get(it) is some(place) {
          if place is some(parent) { broader[it] == [parent] } else { broader[it].is_empty() }
        } else {
          broader[it] == @broader[it]
        }
    }

    place = places.get(u32(at)) else continue
    broader[at].clear()
    if place is some(parent) {
      broader[at].push(parent)
      placed_under_parent.add(u32(at))
    }
  }

  Thesaurus { ..Thesaurus(broader), placed_under_parent }
}

// Whether `routes` has just the subjects from which browsing finds a book with these tags, each
// once.
pub spec fn Thesaurus.are_routes(self, tags: [Subject], routes: [Subject]) -> Bool {
  routes.all_distinct(route => route)
    and (every tag in tags { routes.has(tag) })
    and @has_all_broader(routes)
    and @all_lead_down_to(tags, routes)
}

pub spec fn Thesaurus.has_link(self, subject: Subject, parent: Subject) -> Bool {
  lists(@broader, subject, parent)
}

// Whether there's a way down from `top` to `subject` that takes at most this many links.
pub spec fn Thesaurus.leads_down(self, top: Subject, subject: Subject, links: Int) -> Bool {
  decreases links

  if links < 0 { return false }
  subject == top
    or (links > 0
      and subject < @broader.size
      and any parent in @broader[subject] { @leads_down(top, parent, links - 1) })
}

spec data Way { links: Int }

// Whether browsing `top` finds what's tagged with `subject`.
pub spec fn Thesaurus.is_within(self, subject: Subject, top: Subject) -> Bool {
  opaque
  any way: Way { @leads_down(top, subject, way.links) }
}

pub spec fn Thesaurus.has_all_broader(self, subjects: [Subject]) -> Bool {
  every subject in subjects {
    subject < @broader.size and every parent in @broader[subject] { subjects.has(parent) }
  }
}

// Each subject is a tag or is directly above an earlier one, so a loop can't vouch for itself.
spec fn Thesaurus.all_lead_down_to(self, tags: [Subject], subjects: [Subject]) -> Bool {
  every at, subject in subjects {
    tags.has(subject) or any earlier in 0..at { @has_link(subjects[earlier], subject) }
  }
}

// Returns the subjects from which browsing finds a book with these tags, each once, nearest first.
pub fn Thesaurus.routes_to(self, tags: [Subject]) -> List<Subject> {
  claim @are_routes(tags, result)

  var seen = Set.of(tags)
  var routes = seen.keys(), done = 0
  while done < routes.size {
    invariant every subject: Subject { seen.has(subject) == routes.has(subject) }
    invariant routes.all_distinct(route => route) and @all_lead_down_to(tags, routes)
    invariant every at in 0..done {
      routes[at] < @broader.size and every parent in @broader[routes[at]] { seen.has(parent) }
    }

    for parent in @broader[routes[done]] {
      if seen.add(parent) { routes.push(parent) }
    }

    done += 1
  }

  routes
}

// Whether `other` is another subject from which browsing finds this one, at any distance.
pub fn Thesaurus.is_above(self, other: Subject, subject: Subject) -> Bool {
  claim result == (other != subject and @is_within(subject, other))

  if other == subject { return false }

  // Most of a freeze's places are old links, which take no search.
  if @broader[subject].has(other) {
    proof within_by_link(self, subject, other, other)
    return true
  }

  routes = @routes_to([subject])
  proof routes_are_above_tags(self, [subject], routes, other)
  routes.has(other)
}

// Returns the tops, and then each level below them. A subject goes by its shortest way down.
pub fn Thesaurus.levels_from(self, tops: [Subject], max_depth: Int) -> List<List<Subject>> {
  claim @are_levels(tops, result)
  claim if result.size < max_depth { @are_all_levels(tops, result, []) }

  var is_seen = List.filled(@size(), false), levels = List<List<Subject>>(), level = copy tops
  for at, top in tops {
    invariant every it: Subject { (is_seen.get(it) == true) == tops[..at].has(it) }

    is_seen[top] = true
  }

  while not level.is_empty() and levels.size < max_depth {
    invariant @are_levels(tops, levels + [level]) and @are_all_levels(tops, levels, level)
    invariant every it: Subject {
      (is_seen.get(it) == true) == (level.has(it) or any earlier in levels { earlier.has(it) })
    }

    next = @unseen_children(level, edit is_seen)
    levels.push(replace(edit level, next))
  }

  levels
}

// Whether the tops come first, and each other subject is in one level, just below a parent.
pub spec fn Thesaurus.are_levels(self, tops: [Subject], levels: [List<Subject>]) -> Bool {
  (levels.is_empty() or levels[0] == tops) and every at in 1..levels.size {
    every subject in levels[at] {
      @has_parent_in(subject, levels[at - 1])
        and every earlier in 0..at { not levels[earlier].has(subject) }
    }
  }
}

// Whether no subject is left out or is more than a level below a parent, once `next` is added.
pub spec fn Thesaurus.are_all_levels(
  self,
  tops: [Subject],
  levels: [List<Subject>],
  next: [Subject],
) -> Bool {
  (if levels.is_empty() { next == tops }) and every at, level in levels {
    every child: Subject {
      if @has_parent_in(child, level) {
        (at == levels.size - 1 and next.has(child))
          or any near, subjects in levels { near <= at + 1 and subjects.has(child) }
      }
    }
  }
}

pub spec fn Thesaurus.has_parent_in(self, subject: Subject, parents: [Subject]) -> Bool {
  any parent in parents { @has_link(subject, parent) }
}

// Marks them as seen too.
fn Thesaurus.unseen_children(self, parents: [Subject], edit is_seen: List<Bool>) -> List<Subject> {
  claim every it: Subject {
    result.has(it) == (@has_parent_in(it, parents) and (old is_seen).get(it) != true)
  }

  claim every it: Subject {
    (is_seen.get(it) == true) == ((old is_seen).get(it) == true or result.has(it))
  }

  children = parents.flat_map(parent => @narrower[parent])
  var unseen = List<Subject>()
  for at, child in children {
    invariant every it: Subject {
      unseen.has(it) == (children[..at].has(it) and (old is_seen).get(it) != true)
    }

    invariant every it: Subject {
      (is_seen.get(it) == true) == ((old is_seen).get(it) == true or unseen.has(it))
    }

    if not replace(edit is_seen[child], true) { unseen.push(child) }
  }

  unseen
}
