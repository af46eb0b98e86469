// Why the first tops cover every subject, and why a loop's top can be any of its subjects.
part of tops

proof fn under_both(thesaurus: Thesaurus, subject: Subject, middles: [Subject], tops: [Subject]) {
  require is_under(thesaurus, subject, middles)
  require every middle in middles { is_under(thesaurus, middle, tops) }
  claim is_under(thesaurus, subject, tops)

  if middles.first_where(it => thesaurus.is_within(subject, it)) is some(middle)
      and tops.first_where(it => thesaurus.is_within(middle, it)) is some(top) {
    within_both(thesaurus, subject, middle, top)
  }
}

// Anything above a top is in a loop with it.
pub proof fn above_top_is_below(
  thesaurus: Thesaurus,
  tops: [Subject],
  top: Subject,
  above: Subject,
) {
  require are_tops(thesaurus, tops),
    tops.has(top),
    above < thesaurus.size(),
    thesaurus.is_within(top, above)
  claim thesaurus.is_within(above, top)

  if tops.first_where(it => thesaurus.is_within(above, it)) is some(other) {
    within_both(thesaurus, top, above, other)
  }
}

// Each top can give way to any subject that's above it.
proof fn any_member_can_be_top(thesaurus: Thesaurus, tops: [Subject], others: [Subject]) {
  require are_tops(thesaurus, tops), others.size == tops.size
  require every at, top in tops {
    others[at] < thesaurus.size() and thesaurus.is_within(top, others[at])
  }

  claim are_tops(thesaurus, others)

  prove every low in 0..tops.size {
    every high in 0..tops.size {
      if others[low] == others[high] or thesaurus.is_within(others[low], others[high]) {
        low == high
      }
    }
  } by {
    above_top_is_below(thesaurus, tops, tops[high], others[high])

    // The way up goes from one top, through the two that replace them, to the other.
    within_both(thesaurus, tops[low], others[low], others[high])
    within_both(thesaurus, tops[low], others[high], tops[high])
  }
}
