// Finds the thesaurus's loops.
import graph
import ./thesaurus { Subject, Thesaurus }

// Subjects that are each above the other share a group. One that's in no loop has its own.
pub type Loops { group_of: List<Int>, pub readonly groups: List<List<Subject>> }

pub fn Loops.of(thesaurus: Thesaurus) -> Loops {
  components = graph.Graph.of_u32_lists(thesaurus.broader).strongly_connected_components()
  groups = components.to_lists().map(members => members.map(at => u32(at)).sorted()).sorted()
  var group_of = List.filled(thesaurus.size(), 0)
  for group, members in groups {
    for member in members { group_of[member] = group }
  }

  Loops { group_of, groups }
}

// Whether the link from `subject` up to `parent` is part of a loop.
pub fn Loops.has_link(self, subject: Subject, parent: Subject) -> Bool {
  @group_of[subject] == @group_of[parent]
}

// Loops that share a subject have one number. The first is 1.
pub data LoopLink { number: Int, subject: Subject, parent: Subject }

// Returns every link that's part of a loop.
pub fn loop_links(thesaurus: Thesaurus) -> List<LoopLink> {
  loops = Loops.of(thesaurus)
  var links = List<LoopLink>()
  for group in loops.groups {
    number = (links.last()?.number else 0) + 1
    for subject in group {
      for parent in thesaurus.broader[subject] {
        if loops.has_link(subject, parent) { links.push(LoopLink { number, subject, parent }) }
      }
    }
  }

  links
}
