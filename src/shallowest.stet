// The tree in which every subject is as near a top as it can be.
part shallowest_lemmas

import ./books { Book, count_by_subject }
import ./thesaurus { Subject, Thesaurus, holds_within }
import ./tops { above_top_is_below, are_tops, choose_tops, is_under }
import ./trees {
  Limit, Tree, all_reach_top, depth_is_exact, is_below_parent, reaches_top, size_suffices,
}

pub fn shallowest_tree(thesaurus: Thesaurus, books: [Book], max_depth: Limit) -> Tree {
  claim result.follows(thesaurus) and result.max_depth == max_depth
  claim result.has_only_forced_tops(thesaurus)
  claim result.folds_only_if_forced(thesaurus)

  tops = choose_tops(thesaurus, books, max_depth)
  depths = least_depths(thesaurus, tops)
  book_counts = count_by_subject(thesaurus, books)
  parents =
    thesaurus.subjects().map(subject => busiest_higher(thesaurus, subject, depths, book_counts))
  prove every at in 0..parents.size { is_below_parent(parents, depths, at) } by {
    prove has_least_depth(thesaurus, tops, depths, u32(at))
  }

  prove every subject: Subject {
    if subject < parents.size { reaches_top(parents, subject, parents.size) }
  } by {
    depth_is_exact(parents, depths, subject, depths[subject])
    size_suffices(parents, subject, depths[subject])
  }

  tree = Tree(parents, max_depth)
  prove every subject: Subject {
    tree.is_top(subject) == (subject < depths.size and tops.has(subject))
  }

  prove every top: Subject {
    every above: Subject {
      if tree.is_top(top) and above < thesaurus.size() and thesaurus.is_within(top, above) {
        thesaurus.is_within(above, top)
      }
    }
  } by {
    above_top_is_below(thesaurus, tops, top, above)
  }

  prove every top: Subject {
    every subject: Subject {
      if tree.is_top(top) and thesaurus.leads_down(top, subject, max_depth - 1) {
        tree.survives(subject)
      }
    }
  } by {
    no_way_is_shorter(thesaurus, tops, depths, top, subject, max_depth - 1)
    depth_is_exact(parents, depths, subject, max_depth)
    depth_is_exact(parents, tree.depths, subject, max_depth)
  }

  tree
}

// Of the subject's parents that are nearer a top than it is, the first with the most books.
fn busiest_higher(
  thesaurus: Thesaurus,
  subject: Subject,
  depths: [Size],
  book_counts: [Int],
) -> Subject? {
  proved require depths.size == thesaurus.size()
  claim if result is some(parent) {
    thesaurus.has_link(subject, parent) and depths[parent] < depths[subject]
  } else {
    every parent: Subject {
      if thesaurus.has_link(subject, parent) { depths[parent] >= depths[subject] }
    }
  }

  higher = thesaurus.broader[subject].filter(parent => depths[parent] < depths[subject])
  higher.min_by(parent => -book_counts[parent])
}

// A top has depth 1, and any other subject is one below its shallowest parent.
spec fn has_least_depth(
  thesaurus: Thesaurus,
  tops: [Subject],
  depths: [Size],
  subject: Subject,
) -> Bool {
  depth = depths.get(subject) else 0
  depth >= 1
    and (depth == 1) == tops.has(subject)
    and (depth == 1 or any parent: Subject {
      thesaurus.has_link(subject, parent) and (depths.get(parent) else 0) == depth - 1
    })
    and every parent: Subject {
      if thesaurus.has_link(subject, parent) { (depths.get(parent) else 0) >= max(depth - 1, 1) }
    }
}

spec fn are_least_depths(thesaurus: Thesaurus, tops: [Subject], depths: [Size]) -> Bool {
  depths.size == thesaurus.size() and every subject: Subject {
    if subject < depths.size { has_least_depth(thesaurus, tops, depths, subject) }
  }
}

fn least_depths(thesaurus: Thesaurus, tops: [Subject]) -> List<Size> {
  proved require are_tops(thesaurus, tops)
  claim are_least_depths(thesaurus, tops, result)

  levels = thesaurus.levels_from(tops, Int.max_value())
  var depths = List.filled(thesaurus.size(), Size(0))
  for done, level in levels {
    for subject in level {
      invariant every at in 0..done {
        every it in levels[at] { (depths.get(it) else 0) > 0 }
      }

      depths[subject] = done + 1
    }
  }

  proof levels_give_least_depths(thesaurus, tops, levels, depths)
  depths
}

spec fn is_numbered(levels: [List<Subject>], depths: [Size], subject: Subject) -> Bool {
  depth = depths.get(subject) else 0
  depth == 0 or (depth <= levels.size and levels[depth - 1].has(subject))
}
