// Why moving subjects between their parents makes no loop, and folds no more of them.
part of parents

proof fn survivor_reaches_top(start: Tree, parents: [Subject?], subject: Subject, levels: Int) {
  require parents.size == start.parents.size
  require every it: Subject {
    if start.survives(it) { parents[it] == start.parents[it] }
  }

  require start.survives(subject), start.depths[subject] <= levels
  claim reaches_top(parents, subject, levels)
  decreases start.depths[subject]

  if parents[subject] is some(parent) { survivor_reaches_top(start, parents, parent, levels - 1) }
}

// A move changes nothing outside the `branch` that has the subject and all that's below it.
proof fn others_stay(
  parents: [Subject?],
  subject: Subject,
  to: Subject,
  branch: [Subject],
  other: Subject,
  levels: Int,
) {
  require subject < parents.size, branch.has(subject), not branch.has(other)
  require every child: Subject {
    if is_child(parents, child, branch) { branch.has(child) }
  }

  require reaches_top(parents, other, levels)
  claim reaches_top(parents.with_item_at(subject, to), other, levels)
  decreases levels

  if parents[other] is some(parent) {
    others_stay(parents, subject, to, branch, parent, levels - 1)
  }
}

// Whether `whole` is `moved`, with the folded subjects back where they were in `start`.
spec fn is_whole(start: Tree, moved: [Subject?], whole: [Subject?]) -> Bool {
  whole.size == moved.size == start.parents.size
    and every at, parent in whole { parent == (moved[at] else start.parents[at]) }
}

proof fn survivor_is_within_limit(
  thesaurus: Thesaurus,
  start: Tree,
  moved: [Subject?],
  whole: [Subject?],
  subject: Subject,
  levels: Int,
) {
  require rearranges(thesaurus, start, moved), is_whole(start, moved, whole)
  require start.survives(subject), reaches_top(moved, subject, levels)
  claim reaches_top(whole, subject, levels)
  decreases levels

  if moved[subject] is some(parent) {
    survivor_is_within_limit(thesaurus, start, moved, whole, parent, levels - 1)
  }
}

proof fn whole_reaches_top(
  thesaurus: Thesaurus,
  start: Tree,
  moved: [Subject?],
  whole: [Subject?],
  subject: Subject,
) {
  require rearranges(thesaurus, start, moved), is_whole(start, moved, whole), subject < whole.size
  claim reaches_top(whole, subject, max(start.max_depth, start.depths[subject]))
  decreases start.depths[subject]

  if start.survives(subject) {
    survivor_is_within_limit(thesaurus, start, moved, whole, subject, start.max_depth)
  } else if start.parents[subject] is some(parent) {
    whole_reaches_top(thesaurus, start, moved, whole, parent)
  }
}

proof fn whole_has_no_loop(
  thesaurus: Thesaurus,
  start: Tree,
  moved: [Subject?],
  whole: [Subject?],
) {
  require rearranges(thesaurus, start, moved), is_whole(start, moved, whole)
  claim all_reach_top(whole, whole.size)

  prove every subject: Subject {
    if subject < whole.size { reaches_top(whole, subject, whole.size) }
  } by {
    whole_reaches_top(thesaurus, start, moved, whole, subject)
    size_suffices(whole, subject, max(start.max_depth, start.depths[subject]))
  }
}

proof fn tops_and_survivors_stay(thesaurus: Thesaurus, start: Tree, moved: [Subject?], tree: Tree) {
  require rearranges(thesaurus, start, moved), is_whole(start, moved, tree.parents)
  require tree.max_depth == start.max_depth, start.follows(thesaurus)
  claim tree.follows(thesaurus)
  claim every subject: Subject { tree.is_top(subject) == start.is_top(subject) }
  claim every subject: Subject {
    if start.survives(subject) { tree.survives(subject) }
  }

  prove every subject: Subject {
    if start.survives(subject) { tree.survives(subject) }
  } by {
    whole_reaches_top(thesaurus, start, moved, tree.parents, subject)
    depth_is_exact(tree.parents, tree.depths, subject, tree.max_depth)
  }
}
