// Cross-references, which lead a reader to what has moved.
import ./thesaurus { Subject, Thesaurus }
import ./trees { Tree }

pub table Kind | words: Str {
  see          | "see"
  see_also     | "see also"
}

pub data Reference { from: Subject, kind: Kind, to: Subject }

// A folded subject gets a "see" to its survivor. A subject gets a "see also" to each surviving
// narrower one that's no longer below it, and takes over those of the subjects folded into it.
pub fn cross_references(thesaurus: Thesaurus, tree: Tree) -> List<Reference> {
  var references = Set<Reference>()
  for subject in thesaurus.subjects() {
    if not tree.survives(subject) {
      references.add(Reference { from: subject, kind: :see, to: tree.survivors[subject] })
      continue
    }

    for parent in thesaurus.broader[subject] {
      from = tree.survivors[parent]
      if tree.parents[subject] != from and not tree.path_from(subject).has(from) {
        references.add(Reference { from, kind: :see_also, to: subject })
      }
    }
  }

  references.keys().sorted_by(reference => reference.from)
}
