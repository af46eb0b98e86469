// Finds the loops that the summary warns of, and counts what each has folded.
import graph
import ./loops { Loops }
import ./thesaurus { Subject, Thesaurus }
import ./trees { Tree }

// A loop whose mistaken link may have hung it too low. `first` is its first subject in the file,
// and `folded` counts the folded subjects that are in it or below it.
pub data SuspectLoop { first: Subject, folded: Int }

// Returns the loops of several subjects that have no top in the tree and have something folded,
// with the most folded first.
pub fn suspect_loops(thesaurus: Thesaurus, tree: Tree) -> List<SuspectLoop> {
  firsts = Loops.of(thesaurus).members
    .filter(members => members.size > 1 and members.all(it => tree.parents[it] is not none))
    .map(members => members[0])
  folded = thesaurus.subjects().filter(subject => not tree.survives(subject))
  counts = count_within(thesaurus, firsts, folded)
  List
    .filled_by(firsts.size, at => SuspectLoop { first: firsts[at], folded: counts[at] })
    .filter(suspect => suspect.folded > 0)
    .sorted_by(suspect => (-suspect.folded, suspect.first))
}

// Returns how many of the `counted` subjects lead up to each of the `heads`. Thousands of heads can
// share all that's below them, so each pass over the thesaurus follows 64, with a bit for each.
fn count_within(thesaurus: Thesaurus, heads: [Subject], counted: [Subject]) -> List<Int> {
  links = graph.Graph.of_u32_lists(thesaurus.broader)
  components = links.strongly_connected_components()
  var counts = List<Int>()
  for batch in heads.chunks(64) {
    var own_bits = List.filled(thesaurus.size(), u64(0))
    for bit, head in batch { own_bits[head] = u64(1) << bit }
    heads_above = links.gather_bits(components, own_bits)

    var tally = Map<u64, Int>()
    for subject in counted {
      if heads_above[subject] != 0 { tally.increment(heads_above[subject]) }
    }

    for bit in 0..batch.size {
      var count = 0
      for bits, subjects in tally {
        if ((bits >> bit) & 1) == 1 { count += subjects }
      }

      counts.push(count)
    }
  }

  counts
}
