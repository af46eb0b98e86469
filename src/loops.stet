// Finds the thesaurus's loops, and chooses the subjects that go at the top of the tree.
//
// A loop that has a way out hangs from that, and breaks by itself once each subject has one parent.
// A loop with no way out needs one of its own subjects to be made a top.
import graph
import ./books { Book, count_by_subject }
import ./thesaurus { Subject, Thesaurus, route_leads_to_tag }
import ./tops { any_member_can_be_top, are_tops, first_tops }
import ./trees { Limit }

// Subjects that are each above the other share a group. One that's in no loop has its own.
pub type Loops { group_of: List<Int>, pub readonly groups: List<List<Subject>> }

pub fn Loops.of(thesaurus: Thesaurus) -> Loops {
  components = graph.Graph.of_u32_lists(thesaurus.broader).strongly_connected_components()
  groups = components.to_lists().map(members => members.map(at => u32(at)).sorted()).sorted()
  var group_of = List.filled(thesaurus.size(), 0)
  for group, members in groups {
    for member in members { group_of[member] = group }
  }

  Loops { group_of, groups }
}

// Whether the link from `subject` up to `parent` is part of a loop.
fn Loops.has_link(self, subject: Subject, parent: Subject) -> Bool {
  @group_of[subject] == @group_of[parent]
}

// Loops that share a subject have one number. The first is 1.
pub data LoopLink { number: Int, subject: Subject, parent: Subject }

// Returns every link that's part of a loop.
pub fn loop_links(thesaurus: Thesaurus) -> List<LoopLink> {
  loops = Loops.of(thesaurus)
  var links = List<LoopLink>()
  for group in loops.groups {
    number = (links.last()?.number else 0) + 1
    for subject in group {
      for parent in thesaurus.broader[subject] {
        if loops.has_link(subject, parent) { links.push(LoopLink { number, subject, parent }) }
      }
    }
  }

  links
}

// Returns the subjects that have nothing above them, and one from each loop that has no way out.
pub fn choose_tops(thesaurus: Thesaurus, books: [Book], max_depth: Limit) -> List<Subject> {
  claim are_tops(thesaurus, result) and every top in result { not thesaurus.pinned.has(top) }

  entering = count_entering(thesaurus, Loops.of(thesaurus), books)
  firsts = first_tops(thesaurus)
  tops = firsts.filter(top => is_alone(thesaurus, top))
  looped = firsts.filter(top => not is_alone(thesaurus, top))
  closed_loops = looped.map(first => loop_members(thesaurus, first, entering))

  var coverage = Coverage {
    thesaurus,
    max_depth,
    book_counts: count_by_subject(thesaurus, books),
    tops_above: List.filled(thesaurus.size(), 0),
  }

  coverage.count(tops, 1)
  loop_tops = coverage.choose_loop_tops(closed_loops)
  prove every top in tops { thesaurus.is_within(top, top) }

  proof any_member_can_be_top(thesaurus, tops + looped, tops + loop_tops)
  tops + loop_tops
}

fn is_alone(thesaurus: Thesaurus, top: Subject) -> Bool {
  thesaurus.broader[top].all(parent => parent == top)
}

// Returns the subjects that could be the top of a loop with no way out, starting where the most
// books come into it. There's always one, since a circle of places is refused.
fn loop_members(thesaurus: Thesaurus, first: Subject, entering: [Int]) -> List<Subject> {
  claim every member in result {
    member < thesaurus.size()
      and thesaurus.is_within(first, member)
      and not thesaurus.pinned.has(member)
  }

  members = thesaurus.routes_to([first])
  prove every at, member in members { thesaurus.is_within(first, member) } by {
    route_leads_to_tag(thesaurus, [first], members, at)
  }

  members
    .filter(member => not thesaurus.pinned.has(member))
    .sorted_by(member => (-entering[member], member))
}

// Counts the books that reach each subject other than along a loop's link. All of a loop's subjects
// find the same books, so this is what tells its broadest subject from the others.
fn count_entering(thesaurus: Thesaurus, loops: Loops, books: [Book]) -> List<Int> {
  var counts = List.filled(thesaurus.size(), 0), entered = Set<Subject>()
  for book in books {
    entered.clear()
    entered.extend(book.tags)
    for subject in book.routes {
      for parent in thesaurus.broader[subject] {
        if not loops.has_link(subject, parent) { entered.add(parent) }
      }
    }

    for subject in entered { counts[subject] += 1 }
  }

  counts
}

// Which subjects are within the depth limit of the tops chosen so far: those with `tops_above` > 0.
type Coverage {
  thesaurus: read Thesaurus,
  max_depth: Limit,
  book_counts: List<Int>,
  tops_above: List<Int>,
}

// What a top saves from being folded.
data Saving { routes: Int = 0, subjects: Int = 0 }
Saving is Ordered

fn Coverage.count(edit self, tops: [Subject], change: Int) {
  for level in @thesaurus.levels_from(tops, @max_depth) {
    for subject in level { @tops_above[subject] += change }
  }
}

fn Coverage.saving(self, top: Subject, max_depth: Int) -> Saving {
  var saving = Saving {}
  for level in @thesaurus.levels_from([top], max_depth) {
    for subject in level {
      if @tops_above[subject] > 0 { continue }
      saving.routes += @book_counts[subject]
      saving.subjects += 1
    }
  }

  saving
}

// Loops can share what's below them, so this goes round until each has the best top given the
// others. A top only changes for one that saves more, so it ends.
fn Coverage.choose_loop_tops(edit self, loops: [List<Subject>]) -> List<Subject> {
  claim result.size == loops.size and every at, top in result { loops[at].has(top) }

  var tops = loops.map(members => members[0]), at = 0, settled = 0
  for top in tops { @count([top], 1) }
  while settled < loops.size {
    @count([tops[at]], -1)
    best = @best_top(loops[at], tops[at])
    @count([best], 1)
    settled = if best == tops[at] { settled + 1 } else { 1 }
    tops[at] = best
    at = (at + 1) % loops.size
  }

  tops
}

fn Coverage.best_top(self, members: [Subject], current: Subject) -> Subject {
  claim result == current or members.has(result)

  everything = @saving(current, @thesaurus.size())
  var best = current, most = @saving(current, @max_depth)
  for member in members {
    if most == everything { break }
    saving = @saving(member, @max_depth)
    if saving > most { (best, most) = (member, saving) }
  }

  best
}
