// Chooses the subjects that go at the top of the tree.
//
// A loop that has a way out hangs from that, and breaks by itself once each subject has one parent.
// A loop with no way out needs one of its own subjects to be made a top.
part tops_lemmas

import ./books { Book, count_by_subject }
import ./loops { Loops }
import ./thesaurus {
  Subject, Thesaurus, holds_within, route_leads_to_tag, within_both, within_by_link,
}
import ./trees { Limit }

// Whether every subject is within one of the tops, and no top is within another.
pub spec fn are_tops(thesaurus: Thesaurus, tops: [Subject]) -> Bool {
  tops.all_distinct(top => top) and are_apart(thesaurus, tops) and every subject: Subject {
    if subject < thesaurus.size() { is_under(thesaurus, subject, tops) }
  }
}

spec fn are_apart(thesaurus: Thesaurus, tops: [Subject]) -> Bool {
  every top in tops {
    every other in tops { top == other or not thesaurus.is_within(top, other) }
  }
}

pub spec fn is_under(thesaurus: Thesaurus, subject: Subject, tops: [Subject]) -> Bool {
  any top in tops { thesaurus.is_within(subject, top) }
}

// Returns the subjects that have nothing above them, and one from each loop that has no way out.
pub fn choose_tops(thesaurus: Thesaurus, books: [Book], max_depth: Limit) -> List<Subject> {
  claim are_tops(thesaurus, result)
    and every top in result { not thesaurus.placed_under_parent.has(top) }

  entering = count_entering(thesaurus, Loops.of(thesaurus), books)
  firsts = first_tops(thesaurus)
  tops = firsts.filter(top => is_alone(thesaurus, top))
  looped = firsts.filter(top => not is_alone(thesaurus, top))
  closed_loops = looped.map(first => loop_members(thesaurus, first, entering))

  var coverage = Coverage {
    thesaurus,
    max_depth,
    book_counts: count_by_subject(thesaurus, books),
    tops_above: List.filled(thesaurus.size(), 0),
  }

  coverage.count(tops, 1)
  loop_tops = coverage.choose_loop_tops(closed_loops)
  prove every top in tops { thesaurus.is_within(top, top) }

  proof any_member_can_be_top(thesaurus, tops + looped, tops + loop_tops)
  tops + loop_tops
}

// Returns a first choice of tops, in the file's order. A loop's is its first subject.
fn first_tops(thesaurus: Thesaurus) -> List<Subject> {
  claim are_tops(thesaurus, result)

  // A start can only be within a later one, so a second pass, backward, leaves just the tops.
  starts = not_within_earlier(thesaurus, thesaurus.subjects())
  tops = not_within_earlier(thesaurus, starts.reversed())
  prove every subject: Subject {
    if subject < thesaurus.size() { is_under(thesaurus, subject, tops) }
  } by {
    prove thesaurus.subjects()[subject] == subject
    under_both(thesaurus, subject, starts, tops)
  }

  tops.reversed()
}

spec fn none_within_earlier(thesaurus: Thesaurus, subjects: [Subject]) -> Bool {
  every at, subject in subjects {
    every earlier in 0..at {
      not thesaurus.is_within(subject, subjects[earlier]) and subject != subjects[earlier]
    }
  }
}

spec fn none_within_later(thesaurus: Thesaurus, subjects: [Subject]) -> Bool {
  every at, subject in subjects {
    every earlier in 0..at { not thesaurus.is_within(subjects[earlier], subject) }
  }
}

fn not_within_earlier(thesaurus: Thesaurus, subjects: [Subject]) -> List<Subject> {
  claim every subject in subjects { is_under(thesaurus, subject, result) }
  claim none_within_earlier(thesaurus, result)
  claim if none_within_later(thesaurus, subjects) { none_within_later(thesaurus, result) }

  var is_reached = List.filled(thesaurus.size(), false), kept = List<Subject>()
  for at, subject in subjects {
    invariant marks(thesaurus, is_reached, kept)
    invariant every earlier in 0..at { is_under(thesaurus, subjects[earlier], kept) }
    invariant every top in kept {
      any earlier in 0..at { subjects[earlier] == top }
    }

    if is_reached[subject] { continue }
    kept.push(subject)
    mark_within(thesaurus, subject, edit is_reached)
  }

  kept
}

spec fn marks(thesaurus: Thesaurus, is_reached: [Bool], tops: [Subject]) -> Bool {
  thesaurus.passes_down(it => is_reached.get(it) == true) and every it: Subject {
    (is_reached.get(it) == true) == is_under(thesaurus, it, tops)
  }
}

fn mark_within(thesaurus: Thesaurus, top: Subject, edit is_reached: List<Bool>) {
  proved require thesaurus.passes_down(it => is_reached.get(it) == true)
  claim thesaurus.passes_down(it => is_reached.get(it) == true)
  claim every it: Subject {
    (is_reached.get(it) == true)
      == ((old is_reached).get(it) == true or thesaurus.is_within(it, top))
  }

  var pending: List<Subject> = [top]
  while pending.pop() is some(subject) {
    invariant is_reached.get(top) == true or pending.has(top)
    invariant every it in pending { thesaurus.is_within(it, top) }
    invariant every it: Subject {
      is_reached.get(it) == (old is_reached).get(it)
        or (is_reached.get(it) == true and thesaurus.is_within(it, top))
    }

    invariant every child: Subject {
      every parent: Subject {
        if thesaurus.has_link(child, parent) and is_reached.get(parent) == true {
          is_reached.get(child) == true or pending.has(child)
        }
      }
    }

    if replace(edit is_reached[subject], true) { continue }
    pending.extend(thesaurus.narrower[subject])
    prove every child in thesaurus.narrower[subject] { thesaurus.is_within(child, top) } by {
      within_by_link(thesaurus, child, subject, top)
    }
  }

  prove every subject: Subject {
    if thesaurus.is_within(subject, top) { is_reached.get(subject) == true }
  } by {
    holds_within(thesaurus, subject, top, it => is_reached.get(it) == true)
  }
}

fn is_alone(thesaurus: Thesaurus, top: Subject) -> Bool {
  thesaurus.broader[top].all(parent => parent == top)
}

// Returns the subjects that could be the top of a loop with no way out, starting where the most
// books come into it. There's always one, since a circle of places is refused.
fn loop_members(thesaurus: Thesaurus, first: Subject, entering: [Int]) -> List<Subject> {
  claim every member in result {
    member < thesaurus.size()
      and thesaurus.is_within(first, member)
      and not thesaurus.placed_under_parent.has(member)
  }

  members = thesaurus.routes_to([first])
  prove every at, member in members { thesaurus.is_within(first, member) } by {
    route_leads_to_tag(thesaurus, [first], members, at)
  }

  members
    .filter(member => not thesaurus.placed_under_parent.has(member))
    .sorted_by(member => (-entering[member], member))
}

// Counts the books that reach each subject other than along a loop's link. All of a loop's subjects
// find the same books, so this is what tells its broadest subject from the others.
fn count_entering(thesaurus: Thesaurus, loops: Loops, books: [Book]) -> List<Int> {
  var counts = List.filled(thesaurus.size(), 0), entered = Set<Subject>()
  for book in books {
    entered.clear()
    entered.extend(book.tags)
    for subject in book.routes {
      for parent in thesaurus.broader[subject] {
        if not loops.has_link(subject, parent) { entered.add(parent) }
      }
    }

    for subject in entered { counts[subject] += 1 }
  }

  counts
}

// Which subjects are within the depth limit of the tops chosen so far: those with `tops_above` > 0.
type Coverage {
  thesaurus: read Thesaurus,
  max_depth: Limit,
  book_counts: List<Int>,
  tops_above: List<Int>,
}

// What a top saves from being folded.
data Saving { routes: Int = 0, subjects: Int = 0 }
Saving is Ordered

fn Coverage.count(edit self, tops: [Subject], change: Int) {
  for level in @thesaurus.levels_from(tops, @max_depth) {
    for subject in level { @tops_above[subject] += change }
  }
}

fn Coverage.saving(self, top: Subject, max_depth: Int) -> Saving {
  var saving = Saving {}
  for level in @thesaurus.levels_from([top], max_depth) {
    for subject in level {
      if @tops_above[subject] > 0 { continue }
      saving.routes += @book_counts[subject]
      saving.subjects += 1
    }
  }

  saving
}

// Loops can share what's below them, so this goes round until each has the best top given the
// others. A top only changes for one that saves more, so it ends.
fn Coverage.choose_loop_tops(edit self, loops: [List<Subject>]) -> List<Subject> {
  claim result.size == loops.size and every at, top in result { loops[at].has(top) }

  var tops = loops.map(members => members[0]), at = 0, settled = 0
  for top in tops { @count([top], 1) }
  while settled < loops.size {
    @count([tops[at]], -1)
    best = @best_top(loops[at], tops[at])
    @count([best], 1)
    settled = if best == tops[at] { settled + 1 } else { 1 }
    tops[at] = best
    at = (at + 1) % loops.size
  }

  tops
}

fn Coverage.best_top(self, members: [Subject], current: Subject) -> Subject {
  claim result == current or members.has(result)

  everything = @saving(current, @thesaurus.size())
  var best = current, most = @saving(current, @max_depth)
  for member in members {
    if most == everything { break }
    saving = @saving(member, @max_depth)
    if saving > most { (best, most) = (member, saving) }
  }

  best
}
