// The new catalog's strict tree, and the folding of the subjects that are too deep for it.
part trees_lemmas

import ./thesaurus { Subject, Thesaurus }

// The most levels that the tree may have, or the most tags that a book may.
pub type Limit = Int where it >= 1, "has to be at least 1"

// Every old subject has a parent or is at the top, where its depth is 1. Those within `max_depth`
// survive, and each of the others is folded into the survivor above it.
pub type Tree {
  pub readonly parents: List<Subject?>,
  pub readonly depths: List<Size>,
  pub readonly survivors: List<Subject>,
  pub readonly max_depth: Limit,
}
  claim @depths.size == @parents.size and @survivors.size == @parents.size
  // There are no loops, since each step up takes one off the depth.
  claim every at in 0..@parents.size { is_below_parent(@parents, @depths, at) }
  // Every old subject leads to one that survives: itself, or else the one its parent leads to.
  claim every at in 0..@parents.size {
    @survivors[at] < @depths.size and @depths[@survivors[at]] <= @max_depth
  }
  claim every at in 0..@parents.size {
    if @depths[at] <= @max_depth {
      @survivors[at] == at
    } else {
      @parents[at] is some(parent) and @survivors.get(parent) == @survivors[at]
    }
  }

pub spec fn is_below_parent(parents: [Subject?], depths: [Size], at: Int) -> Bool {
  0 <= at < parents.size
    and parents.size == depths.size
    and if parents[at] is some(parent) {
      parent < depths.size and depths[parent] >= 1 and depths[at] == depths[parent] + 1
    } else {
      depths[at] == 1
    }
}

// Whether the way up from the subject comes to a top within this many levels, counting both.
pub spec fn reaches_top(parents: [Subject?], subject: Subject, levels: Int) -> Bool {
  decreases levels

  if levels < 1 or subject >= parents.size { return false }
  if parents[subject] is some(parent) { reaches_top(parents, parent, levels - 1) } else { true }
}

pub spec fn all_reach_top(parents: [Subject?], levels: Int) -> Bool {
  every subject: Subject {
    if subject < parents.size { reaches_top(parents, subject, levels) }
  }
}

pub fn Tree.new(parents: [Subject?], max_depth: Limit) -> Tree {
  proved require all_reach_top(parents, parents.size)
  claim result.parents == parents and result.max_depth == max_depth

  tree = Tree.of(parents, max_depth)
  prove tree is not none  // So no claim rests on the panic.
  tree else panic("the parents were proved to have no loop")
}

// Builds the tree with these parents, or returns none if they have a loop.
pub fn Tree.of(parents: [Subject?], max_depth: Limit) -> Tree? {
  claim if result is some(tree) { tree.parents == parents and tree.max_depth == max_depth }
  claim if all_reach_top(parents, parents.size) { result is not none }

  // A subject's depth is 0 until it's worked out, which is always after its parent's.
  var depths = List.filled(parents.size, Size(0)), survivors = List.filled(parents.size, u32(0))
  for start in 0..parents.size {
    invariant are_right_so_far(parents, depths, survivors, max_depth)

    var subject = u32(start), waiting = List<Subject>()
    while depths[start] == 0 {
      invariant every at in 0..start { depths[at] > 0 }
      invariant if all_reach_top(parents, parents.size) {
        reaches_top(parents, subject, parents.size - waiting.size)
          and every at, below in waiting { reaches_top(parents, below, parents.size - at) }
      }

      if depths[subject] > 0 {
        subject = waiting.pop() else panic("start is waiting until it has a depth")
      } else if parents[subject] is some(parent) {
        if depths[parent] > 0 {
          depths[subject] = depths[parent] + 1
          survivors[subject] = if depths[subject] <= max_depth {
            subject
          } else {
            survivors[parent]
          }
        } else {
          if waiting.size == parents.size { return none }
          waiting.push(replace(edit subject, parent))
        }
      } else {
        (depths[subject], survivors[subject]) = (1, subject)
      }
    }
  }

  Tree { parents, depths, survivors, max_depth }
}

// Whether each subject that has a depth yet has the right one, and the right survivor.
spec fn are_right_so_far(
  parents: [Subject?],
  depths: [Size],
  survivors: [Subject],
  max_depth: Int,
) -> Bool {
  depths.size == parents.size and survivors.size == parents.size and every at in 0..parents.size {
    if depths[at] > 0 {
      is_below_parent(parents, depths, at)
        and survivors[at] < depths.size
        and 1 <= depths[survivors[at]] <= max_depth
        and if depths[at] <= max_depth {
          survivors[at] == at
        } else {
          parents[at] is some(parent) and survivors.get(parent) == survivors[at]
        }
    }
  }
}

pub fn Tree.survives(self, subject: Subject) -> Bool {
  // Other claims rely on this test, so it's tied to where the subject leads.
  claim result == (@survivors.get(subject) == subject)

  subject < @depths.size and @depths[subject] <= @max_depth
}

// Returns a survivor's parent, or none for a top or a folded subject.
pub fn Tree.surviving_parent(self, subject: Subject) -> Subject? {
  if @survives(subject) { @parents[subject] } else { none }
}

// Whether browsing `top` finds what's tagged with `subject`.
pub spec fn Tree.is_within(self, subject: Subject, top: Subject) -> Bool {
  decreases @depths.get(subject) else 0

  subject == top
    or (subject < @parents.size and @parents[subject] is some(parent) and @is_within(parent, top))
}

// Whether browsing `subject` finds a book with these tags.
pub spec fn Tree.finds(self, subject: Subject, tags: [Subject]) -> Bool {
  any tag in tags { @is_within(tag, subject) }
}

// How many of `subjects` find a book with these tags.
pub spec fn Tree.count_finding(self, subjects: [Subject], tags: [Subject]) -> Int {
  subjects.count(subject => @finds(subject, tags))
}

// Returns the subject and those above it, from the bottom up.
pub fn Tree.path_from(self, subject: Subject) -> List<Subject> {
  claim result.all_distinct(it => it)
  claim every top: Subject { result.has(top) == @is_within(subject, top) }

  var path: List<Subject> = [subject], at = subject
  while @parents[at] is some(parent) {
    invariant path.all_distinct(it => it) and path.has(at)
    invariant every it in path { (@depths.get(it) else 0) >= (@depths.get(at) else 0) }
    invariant every top: Subject {
      @is_within(subject, top) == (path.has(top) or @is_within(at, top))
    }

    path.push(parent)
    at = parent
  }

  path
}

// Returns the subjects from which browsing finds a book with these tags.
pub fn Tree.routes_to(self, tags: [Subject]) -> Set<Subject> {
  var routes = Set<Subject>()
  for tag in tags {
    var at = tag
    while routes.add(at) { at = @parents[at] else break }
  }

  routes
}

// Whether every link in the tree is one of the thesaurus's, and no subject that was placed under a
// parent is a top.
pub fn Tree.follows(self, thesaurus: Thesaurus) -> Bool {
  @parents.size == thesaurus.size() and every at, parent in @parents {
    if parent is some(chosen) {
      thesaurus.broader[at].has(chosen)
    } else {
      not thesaurus.placed_under_parent.has(u32(at))
    }
  }
}

pub spec fn Tree.is_top(self, subject: Subject) -> Bool {
  subject < @parents.size and @parents[subject] is none
}

// Whether all that used to be above a top was in a loop with it, and that loop has no other top.
pub spec fn Tree.has_only_forced_tops(self, thesaurus: Thesaurus) -> Bool {
  every top: Subject {
    every above: Subject {
      if @is_top(top) and above < thesaurus.size() and thesaurus.is_within(top, above) {
        thesaurus.is_within(above, top) and (above == top or not @is_top(above))
      }
    }
  }
}

// Whether every subject survives that has any way down from a top within the depth limit.
pub spec fn Tree.folds_only_if_forced(self, thesaurus: Thesaurus) -> Bool {
  every top: Subject {
    every subject: Subject {
      if @is_top(top) and thesaurus.leads_down(top, subject, @max_depth - 1) { @survives(subject) }
    }
  }
}

// Whether it has only old links, and only the tops and the folds that are forced.
pub spec fn Tree.is_faithful_to(self, thesaurus: Thesaurus) -> Bool {
  @follows(thesaurus) and @has_only_forced_tops(thesaurus) and @folds_only_if_forced(thesaurus)
}
