// Finds where the tree needs a top: at each subject with nothing above it, and somewhere in each
// loop that has no way out.
import ./thesaurus { Subject, Thesaurus, holds_within, within_both, within_by_link }

// Whether every subject is within one of the tops, and no top is within another.
pub spec fn are_tops(thesaurus: Thesaurus, tops: [Subject]) -> Bool {
  tops.all_distinct(top => top) and are_apart(thesaurus, tops) and every subject: Subject {
    if subject < thesaurus.size() { is_under(thesaurus, subject, tops) }
  }
}

spec fn are_apart(thesaurus: Thesaurus, tops: [Subject]) -> Bool {
  every top in tops {
    every other in tops { top == other or not thesaurus.is_within(top, other) }
  }
}

pub spec fn is_under(thesaurus: Thesaurus, subject: Subject, tops: [Subject]) -> Bool {
  any top in tops { thesaurus.is_within(subject, top) }
}

// Returns tops in the file's order. A loop's is its first subject.
pub fn first_tops(thesaurus: Thesaurus) -> List<Subject> {
  claim are_tops(thesaurus, result)

  // A start can only be within a later one, so a second pass, backward, leaves just the tops.
  starts = not_within_earlier(thesaurus, thesaurus.subjects())
  tops = not_within_earlier(thesaurus, starts.reversed())
  prove every subject: Subject {
    if subject < thesaurus.size() { is_under(thesaurus, subject, tops) }
  } by {
    prove thesaurus.subjects()[subject] == subject
    under_both(thesaurus, subject, starts, tops)
  }

  tops.reversed()
}

spec fn none_within_earlier(thesaurus: Thesaurus, subjects: [Subject]) -> Bool {
  every at, subject in subjects {
    every earlier in 0..at {
      not thesaurus.is_within(subject, subjects[earlier]) and subject != subjects[earlier]
    }
  }
}

spec fn none_within_later(thesaurus: Thesaurus, subjects: [Subject]) -> Bool {
  every at, subject in subjects {
    every earlier in 0..at { not thesaurus.is_within(subjects[earlier], subject) }
  }
}

fn not_within_earlier(thesaurus: Thesaurus, subjects: [Subject]) -> List<Subject> {
  claim every subject in subjects { is_under(thesaurus, subject, result) }
  claim none_within_earlier(thesaurus, result)
  claim if none_within_later(thesaurus, subjects) { none_within_later(thesaurus, result) }

  var is_reached = List.filled(thesaurus.size(), false), kept = List<Subject>()
  for at, subject in subjects {
    invariant marks(thesaurus, is_reached, kept)
    invariant every earlier in 0..at { is_under(thesaurus, subjects[earlier], kept) }
    invariant every top in kept {
      any earlier in 0..at { subjects[earlier] == top }
    }

    if is_reached[subject] { continue }
    kept.push(subject)
    mark_within(thesaurus, subject, edit is_reached)
  }

  kept
}

spec fn marks(thesaurus: Thesaurus, is_reached: [Bool], tops: [Subject]) -> Bool {
  thesaurus.passes_down(it => is_reached.get(it) == true) and every it: Subject {
    (is_reached.get(it) == true) == is_under(thesaurus, it, tops)
  }
}

fn mark_within(thesaurus: Thesaurus, top: Subject, edit is_reached: List<Bool>) {
  proved require thesaurus.passes_down(it => is_reached.get(it) == true)
  claim thesaurus.passes_down(it => is_reached.get(it) == true)
  claim every it: Subject {
    (is_reached.get(it) == true)
      == ((old is_reached).get(it) == true or thesaurus.is_within(it, top))
  }

  var pending: List<Subject> = [top]
  while pending.pop() is some(subject) {
    invariant is_reached.get(top) == true or pending.has(top)
    invariant every it in pending { thesaurus.is_within(it, top) }
    invariant every it: Subject {
      is_reached.get(it) == (old is_reached).get(it)
        or (is_reached.get(it) == true and thesaurus.is_within(it, top))
    }

    invariant every child: Subject {
      every parent: Subject {
        if thesaurus.has_link(child, parent) and is_reached.get(parent) == true {
          is_reached.get(child) == true or pending.has(child)
        }
      }
    }

    if replace(edit is_reached[subject], true) { continue }
    pending.extend(thesaurus.narrower[subject])
    prove every child in thesaurus.narrower[subject] { thesaurus.is_within(child, top) } by {
      within_by_link(thesaurus, child, subject, top)
    }
  }

  prove every subject: Subject {
    if thesaurus.is_within(subject, top) { is_reached.get(subject) == true }
  } by {
    holds_within(thesaurus, subject, top, it => is_reached.get(it) == true)
  }
}

proof fn under_both(thesaurus: Thesaurus, subject: Subject, middles: [Subject], tops: [Subject]) {
  require is_under(thesaurus, subject, middles)
  require every middle in middles { is_under(thesaurus, middle, tops) }
  claim is_under(thesaurus, subject, tops)

  if middles.first_where(it => thesaurus.is_within(subject, it)) is some(middle)
      and tops.first_where(it => thesaurus.is_within(middle, it)) is some(top) {
    within_both(thesaurus, subject, middle, top)
  }
}

// Anything above a top is in a loop with it.
pub proof fn above_top_is_below(
  thesaurus: Thesaurus,
  tops: [Subject],
  top: Subject,
  above: Subject,
) {
  require are_tops(thesaurus, tops),
    tops.has(top),
    above < thesaurus.size(),
    thesaurus.is_within(top, above)
  claim thesaurus.is_within(above, top)

  if tops.first_where(it => thesaurus.is_within(above, it)) is some(other) {
    within_both(thesaurus, top, above, other)
  }
}

// Each top can give its place to any subject that's above it.
pub proof fn any_member_can_be_top(thesaurus: Thesaurus, tops: [Subject], others: [Subject]) {
  require are_tops(thesaurus, tops), others.size == tops.size
  require every at, top in tops {
    others[at] < thesaurus.size() and thesaurus.is_within(top, others[at])
  }

  claim are_tops(thesaurus, others)

  prove every low in 0..tops.size {
    every high in 0..tops.size {
      if others[low] == others[high] or thesaurus.is_within(others[low], others[high]) {
        low == high
      }
    }
  } by {
    // The way up goes from one top, through the two that replace them, to the other.
    above_top_is_below(thesaurus, tops, tops[high], others[high])
    within_both(thesaurus, tops[low], others[low], others[high])
    within_both(thesaurus, tops[low], others[high], tops[high])
  }
}
