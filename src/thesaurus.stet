// The old thesaurus: a web in which a subject may have several broader subjects, and even loops.

// A subject's position in the thesaurus.
pub type Subject = u32

pub type Thesaurus {
  pub readonly broader: List<List<Subject>>,
  pub readonly narrower: List<List<Subject>>,
}

pub fn Thesaurus.new(take broader: List<List<Subject>>) -> Thesaurus {
  var narrower = List.filled(broader.size, List<Subject>())
  for at, parents in broader {
    for parent in parents { narrower[parent].push(u32(at)) }
  }

  Thesaurus { broader, narrower }
}

pub fn Thesaurus.size(self) -> Size { @broader.size }

pub fn Thesaurus.subjects(self) -> List<Subject> { List.filled_by(@size(), at => u32(at)) }

// Whether `routes` has just the subjects from which browsing finds a book with these tags, each
// once.
pub spec fn Thesaurus.are_routes(self, tags: [Subject], routes: [Subject]) -> Bool {
  routes.all_distinct(route => route)
    and (every tag in tags { routes.has(tag) })
    and @has_all_broader(routes)
    and @all_lead_down_to(tags, routes)
}

pub spec fn Thesaurus.has_link(self, subject: Subject, parent: Subject) -> Bool {
  subject < @broader.size and @broader[subject].has(parent)
}

pub spec fn Thesaurus.has_all_broader(self, subjects: [Subject]) -> Bool {
  every subject in subjects {
    subject < @broader.size and every parent in @broader[subject] { subjects.has(parent) }
  }
}

// Each subject is a tag or is directly above an earlier one, so a loop can't vouch for itself.
spec fn Thesaurus.all_lead_down_to(self, tags: [Subject], subjects: [Subject]) -> Bool {
  every at, subject in subjects {
    tags.has(subject) or any earlier in 0..at { @has_link(subjects[earlier], subject) }
  }
}

// Returns the subjects from which browsing finds a book with these tags, each once, nearest first.
pub fn Thesaurus.routes_to(self, tags: [Subject]) -> List<Subject> {
  claim @are_routes(tags, result)

  var seen = Set.of(tags)
  var routes = seen.keys(), done = 0
  while done < routes.size {
    invariant every subject: Subject { seen.has(subject) == routes.has(subject) }
    invariant routes.all_distinct(route => route) and @all_lead_down_to(tags, routes)
    invariant every at in 0..done {
      routes[at] < @broader.size and every parent in @broader[routes[at]] { seen.has(parent) }
    }

    for parent in @broader[routes[done]] {
      if seen.add(parent) { routes.push(parent) }
    }

    done += 1
  }

  routes
}

// Returns the tops, and then each level below them. A subject goes by its shortest way down.
pub fn Thesaurus.levels_from(self, tops: [Subject], max_depth: Int) -> List<List<Subject>> {
  var is_seen = List.filled(@size(), false), levels = List<List<Subject>>(), level = copy tops
  for top in tops { is_seen[top] = true }
  while not level.is_empty() and levels.size < max_depth {
    var next = List<Subject>()
    for subject in level {
      for child in @narrower[subject] {
        if not replace(edit is_seen[child], true) { next.push(child) }
      }
    }

    levels.push(replace(edit level, next))
  }

  levels
}
