// Why a turn leaves only the tops and the folds that are forced.
part of turns

proof fn path_was_a_way_up(thesaurus: Thesaurus, tree: Tree, subject: Subject, above: Subject) {
  require tree.follows(thesaurus), subject < thesaurus.size(), tree.is_within(subject, above)
  claim above < thesaurus.size() and thesaurus.is_within(subject, above)
  decreases tree.depths[subject]

  if subject != above and tree.parents[subject] is some(parent) {
    path_was_a_way_up(thesaurus, tree, parent, above)
    within_by_link(thesaurus, subject, parent, above)
  }
}

// The old top and the new one are each within the other, so they have the same subjects above.
proof fn tops_stay_forced(thesaurus: Thesaurus, tree: Tree, turn: Turn, turned: Tree) {
  require tree.is_faithful_to(thesaurus), tree.is_top(turn.top), turn.goes_round(thesaurus, tree)
  require every it: Subject {
    turned.is_top(it) == (it == turn.new_top or (it != turn.top and tree.is_top(it)))
  }

  claim turned.has_only_forced_tops(thesaurus)

  Turn { top, parent, new_top } = turn
  path_was_a_way_up(thesaurus, tree, parent, new_top)
  within_by_link(thesaurus, top, parent, new_top)

  // All that's above the new top is in the same loop.
  prove every above: Subject {
    if above < thesaurus.size() and thesaurus.is_within(new_top, above) {
      thesaurus.is_within(top, above) and thesaurus.is_within(above, new_top)
    }
  } by {
    within_both(thesaurus, top, new_top, above)

    // It's then below the old top too, and so below the new one.
    within_both(thesaurus, above, top, new_top)
  }

  // Another top that was below the new one would have been below the old one.
  prove every below: Subject {
    if thesaurus.is_within(below, new_top) { thesaurus.is_within(below, top) }
  } by {
    // The new top is itself below the old one.
    within_both(thesaurus, below, new_top, top)
  }
}

proof fn way_is_in_levels(
  thesaurus: Thesaurus,
  top: Subject,
  levels: [List<Subject>],
  subject: Subject,
  links: Int,
) {
  require thesaurus.are_levels([top], levels), thesaurus.are_all_levels([top], levels, [])
  require thesaurus.leads_down(top, subject, links)
  claim any at, level in levels { at <= links and level.has(subject) }
  decreases links

  if subject != top
      and thesaurus.broader[subject].first_where(it => thesaurus.leads_down(top, it, links - 1))
        is some(parent) {
    way_is_in_levels(thesaurus, top, levels, parent, links - 1)
  }
}
