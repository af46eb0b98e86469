// The order in which the tree is written.
import ./thesaurus { Subject }
import ./trees { Tree }

// Whether `order` has each survivor once, after its parent, and nothing else.
pub spec fn is_outline(tree: Tree, order: [Subject]) -> Bool {
  order.all_distinct(subject => subject)
    and has_parents_first(tree, order)
    and every subject: Subject { order.has(subject) == tree.survives(subject) }
}

spec fn has_parents_first(tree: Tree, order: [Subject]) -> Bool {
  every at, subject in order {
    if tree.parents.get(subject) is some(some(parent)) {
      any earlier in 0..at { order[earlier] == parent }
    }
  }
}

spec fn is_ready(tree: Tree, order: [Subject], subject: Subject) -> Bool {
  tree.survives(subject) and if tree.parents[subject] is some(parent) { order.has(parent) }
}

// Returns each survivor, followed by all that's below it. Siblings keep the thesaurus's order.
pub fn outline(tree: Tree) -> List<Subject> {
  claim is_outline(tree, result)

  children = children_backward(tree)
  var order = List<Subject>(), pending = copy children[tree.parents.size]
  while pending.pop() is some(subject) {
    invariant order.all_distinct(it => it) and pending.all_distinct(it => it)
    invariant has_parents_first(tree, order)
    invariant every it: Subject {
      pending.has(it) == (is_ready(tree, order, it) and not order.has(it))
    }

    order.push(subject)
    pending.extend(children[subject])
  }

  prove every subject: Subject {
    if tree.survives(subject) { order.has(subject) }
  } by {
    survivor_is_listed(tree, order, subject)
  }

  order
}

// Returns each subject's surviving children, last first, and then one more such list of the tops.
fn children_backward(tree: Tree) -> List<List<Subject>> {
  claim are_children_from(tree, result, 0)

  size = tree.parents.size
  var children = List.filled(size + 1, List<Subject>())
  for at in reverse 0..size {
    invariant are_children_from(tree, children, at)

    if tree.survives(u32(at)) { children[tree.parents[at] else size].push(u32(at)) }
  }

  children
}

spec fn are_children_from(tree: Tree, children: [List<Subject>], first: Int) -> Bool {
  children.size == tree.parents.size + 1 and every at, siblings in children {
    siblings.all_distinct(it => it) and every it: Subject {
      siblings.has(it)
        == (it >= first and tree.survives(it) and (tree.parents[it] else tree.parents.size) == at)
    }
  }
}

proof fn survivor_is_listed(tree: Tree, order: [Subject], subject: Subject) {
  require tree.survives(subject),
    every it: Subject {
      if is_ready(tree, order, it) { order.has(it) }
    }

  claim order.has(subject)
  decreases tree.depths[subject]

  if tree.parents[subject] is some(parent) { survivor_is_listed(tree, order, parent) }
}
