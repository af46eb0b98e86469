// Finds the thesaurus's loops.
import graph
import ./thesaurus { Subject, Thesaurus }

// A loop is all the subjects that lead up to one another, or else one that's directly under itself.
pub type Loops {
  // Each loop's subjects. The loops and their subjects are both in the file's order.
  pub readonly members: List<List<Subject>>,
  // Two subjects share a group only if they're in one loop.
  group_of: List<Int>,
}

pub fn Loops.of(thesaurus: Thesaurus) -> Loops {
  components = graph.Graph.of_u32_lists(thesaurus.broader).strongly_connected_components()
  groups = components.to_lists().map(members => members.map(at => u32(at)).sorted())
  var group_of = List.filled(thesaurus.size(), 0)
  for group, members in groups {
    for member in members { group_of[member] = group }
  }

  looped = groups.filter(group => group.size > 1 or thesaurus.broader[group[0]].has(group[0]))
  Loops { members: looped.sorted(), group_of }
}

// Whether the link from `subject` up to `parent` is part of a loop.
pub fn Loops.has_link(self, subject: Subject, parent: Subject) -> Bool {
  @group_of[subject] == @group_of[parent]
}

pub fn count_loops(thesaurus: Thesaurus) -> Size { Loops.of(thesaurus).members.size }

// `number` says which loop the link is in. The first is 1.
pub data LoopLink { number: Int, subject: Subject, parent: Subject }

// Returns every link that's part of a loop.
pub fn loop_links(thesaurus: Thesaurus) -> List<LoopLink> {
  loops = Loops.of(thesaurus)
  var links = List<LoopLink>()
  for at, members in loops.members {
    number = at + 1
    for subject in members {
      for parent in thesaurus.broader[subject] {
        if loops.has_link(subject, parent) { links.push(LoopLink { number, subject, parent }) }
      }
    }
  }

  links
}
