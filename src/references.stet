// Cross-references, which lead a reader to what has moved.
import ./thesaurus { Subject, Thesaurus }
import ./trees { Tree }

pub table Kind | words: Str {
  see          | "see"
  see_also     | "see also"
}

pub data Reference { from: Subject, kind: Kind, to: Subject }

// A folded subject gets a "see" to its survivor. A subject gets a "see also" to each surviving
// narrower one that's no longer below it, and takes over those of the subjects folded into it.
pub spec fn Reference.is_due(self, thesaurus: Thesaurus, tree: Tree) -> Bool {
  match @kind {
    :see => not tree.survives(@from) and tree.survivors.get(@from) == @to
    :see_also => tree.survives(@to) and not tree.is_within(@to, @from) and any parent: Subject {
      thesaurus.has_link(@to, parent) and tree.survivors.get(parent) == @from
    }
  }
}

pub fn cross_references(thesaurus: Thesaurus, tree: Tree) -> List<Reference> {
  proved require tree.parents.size == thesaurus.size()
  claim result.all_distinct(reference => reference)
  claim every reference: Reference { result.has(reference) == reference.is_due(thesaurus, tree) }

  subjects = thesaurus.subjects()
  references = subjects.flat_map(subject => references_for(thesaurus, tree, subject))
  prove every reference: Reference {
    if reference.is_due(thesaurus, tree) { references.has(reference) }
  } by {
    prove subjects[reference.moved_subject()] == reference.moved_subject()
  }

  Set.of(references).keys().sorted_by(reference => reference.from)
}

spec fn Reference.moved_subject(self) -> Subject {
  if @kind == :see { @from } else { @to }
}

// Returns the references that lead a reader to where this subject went.
fn references_for(thesaurus: Thesaurus, tree: Tree, subject: Subject) -> List<Reference> {
  claim every reference: Reference {
    result.has(reference)
      == (reference.moved_subject() == subject and reference.is_due(thesaurus, tree))
  }

  if not tree.survives(subject) {
    return [Reference { from: subject, kind: :see, to: tree.survivors[subject] }]
  }

  var references = List<Reference>()
  for at, parent in thesaurus.broader[subject] {
    invariant every it: Reference {
      references.has(it)
        == (it.kind == :see_also
          and it.to == subject
          and not tree.is_within(subject, it.from)
          and any earlier in 0..at {
            tree.survivors.get(thesaurus.broader[subject][earlier]) == it.from
          })
    }

    from = tree.survivors[parent]
    if tree.parents[subject] != from and not tree.path_from(subject).has(from) {
      references.push(Reference { from, kind: :see_also, to: subject })
    }
  }

  references
}
