// Facts about the way up from a subject to its top.
part of trees

pub proof fn more_levels_suffice(parents: [Subject?], subject: Subject, levels: Int, more: Int) {
  about reaches_top(parents, subject, levels), reaches_top(parents, subject, more)
  claim if reaches_top(parents, subject, levels) and levels <= more {
    reaches_top(parents, subject, more)
  }

  decreases levels

  if levels > 0 and subject < parents.size and parents[subject] is some(parent) {
    more_levels_suffice(parents, parent, levels - 1, more - 1)
  }
}

pub proof fn depth_is_exact(parents: [Subject?], depths: [Size], subject: Subject, levels: Int) {
  require subject < parents.size, depths.size == parents.size
  require every at in 0..parents.size { is_below_parent(parents, depths, at) }
  claim reaches_top(parents, subject, levels) == (depths[subject] <= levels)
  decreases depths[subject]

  if parents[subject] is some(parent) { depth_is_exact(parents, depths, parent, levels - 1) }
}

// The subjects on a way up to a top are all different, since each has a different depth.
proof fn depth_is_at_most_size(
  parents: [Subject?],
  subject: Subject,
  depth: Int,
  below: [Subject],
) {
  require reaches_top(parents, subject, depth), not reaches_top(parents, subject, depth - 1)
  require below.all_distinct(it => Int(it))
  require every it in below { it < parents.size and not reaches_top(parents, it, depth) }
  claim depth + below.size <= parents.size
  decreases depth

  if parents[subject] is some(parent) {
    depth_is_at_most_size(parents, parent, depth - 1, below + [subject])
  } else {
    pigeonhole_in_range(below + [subject], it => Int(it), 0, parents.size)
  }
}

pub proof fn size_suffices(parents: [Subject?], subject: Subject, levels: Int) {
  require reaches_top(parents, subject, levels)
  claim reaches_top(parents, subject, parents.size)
  decreases levels

  if reaches_top(parents, subject, levels - 1) {
    size_suffices(parents, subject, levels - 1)
  } else {
    depth_is_at_most_size(parents, subject, levels, [])
  }
}
