// Why placing every survivor where it is gives the same tree again, whatever the books.
import ./thesaurus { Places, Subject, Thesaurus, within_by_link }
import ./trees { Tree }

// Whether the tree is one that a run with these places could save, for some books.
spec fn could_save(mended: Thesaurus, places: Places, placed: Thesaurus, tree: Tree) -> Bool {
  placed.is_with_places(mended, places)
    and tree.is_faithful_to(placed)
    and every subject, _ in places { tree.survives(subject) }
}

// Whether each survivor is placed where it is, and nothing else is placed.
spec fn freezes(places: Places, tree: Tree) -> Bool {
  every subject: Subject {
    if places.get(subject) is some(place) {
      tree.survives(subject) and tree.parents[subject] == place
    } else {
      not tree.survives(subject)
    }
  }
}

// A first run, and a later one that's given its freeze. Nothing is known of their books.
pub spec data Rerun {
  mended: Thesaurus,
  places: Places,
  placed: Thesaurus,
  first: Tree,
  freeze: Places,
  frozen: Thesaurus,
  later: Tree,
}

spec fn Rerun.is_possible(self) -> Bool {
  could_save(@mended, @places, @placed, @first)
    and freezes(@freeze, @first)
    and @frozen.is_with_places(@mended, @freeze)
    and @later.is_faithful_to(@frozen)
    and @later.max_depth == @first.max_depth
}

pub proof fn freeze_gives_same_tree(rerun: Rerun, subject: Subject) {
  require rerun.is_possible()
  claim rerun.later.survives(subject) == rerun.first.survives(subject)
  claim if rerun.first.survives(subject) {
    rerun.later.parents[subject] == rerun.first.parents[subject]
      and rerun.later.depths[subject] == rerun.first.depths[subject]
  }

  if rerun.first.survives(subject) { survivor_stays(rerun, subject) }
  if rerun.later.survives(subject) { nothing_is_unfolded(rerun, subject) }
}

proof fn survivor_stays(rerun: Rerun, subject: Subject) {
  require rerun.is_possible(), rerun.first.survives(subject)
  claim rerun.later.survives(subject)
    and rerun.later.parents[subject] == rerun.first.parents[subject]
  claim rerun.later.depths[subject] == rerun.first.depths[subject]
  decreases rerun.first.depths[subject]

  if rerun.first.parents[subject] is some(parent) { survivor_stays(rerun, parent) }
}

// A folded subject has the same links in both runs. So a parent that saved it in the later one
// would have saved it in the first. Nor can it be a top, since it still leads up to the one that it
// had.
proof fn nothing_is_unfolded(rerun: Rerun, subject: Subject) {
  require rerun.is_possible(), rerun.later.survives(subject)
  claim rerun.first.survives(subject)
  decreases rerun.later.depths[subject]

  first = rerun.first
  if not first.survives(subject) {
    if rerun.later.parents[subject] is some(parent) {
      nothing_is_unfolded(rerun, parent)
      survivor_stays(rerun, parent)
      top_leads_down(rerun.placed, first, parent, first.max_depth - 2)
      prove rerun.placed.has_link(subject, parent)
      prove rerun.placed.leads_down(top_of(first, parent), subject, first.max_depth - 1)
    } else {
      still_within_top(rerun, subject)
      survivor_stays(rerun, top_of(first, subject))
    }
  }
}

spec fn top_of(tree: Tree, subject: Subject) -> Subject {
  claim if subject < tree.parents.size { tree.is_top(result) }
  decreases tree.depths.get(subject) else 0

  if tree.parents.get(subject) is some(some(parent)) { top_of(tree, parent) } else { subject }
}

proof fn top_leads_down(thesaurus: Thesaurus, tree: Tree, subject: Subject, links: Int) {
  require tree.follows(thesaurus), subject < tree.parents.size, tree.depths[subject] <= links + 1
  claim thesaurus.leads_down(top_of(tree, subject), subject, links)
  decreases tree.depths[subject]

  if tree.parents[subject] is some(parent) { top_leads_down(thesaurus, tree, parent, links - 1) }
}

proof fn still_within_top(rerun: Rerun, subject: Subject) {
  require rerun.is_possible(), subject < rerun.first.parents.size
  claim rerun.frozen.is_within(subject, top_of(rerun.first, subject))
  decreases rerun.first.depths[subject]

  if rerun.first.parents[subject] is some(parent) {
    still_within_top(rerun, parent)
    within_by_link(rerun.frozen, subject, parent, top_of(rerun.first, parent))
  }
}
