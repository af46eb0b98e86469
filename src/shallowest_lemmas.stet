// Why going down from the tops a level at a time finds each subject's shortest way.
part of shallowest

proof fn levels_give_least_depths(
  thesaurus: Thesaurus,
  tops: [Subject],
  levels: [List<Subject>],
  depths: [Size],
) {
  require are_tops(thesaurus, tops), depths.size == thesaurus.size()
  require thesaurus.are_levels(tops, levels), thesaurus.are_all_levels(tops, levels, [])
  require every it: Subject { is_numbered(levels, depths, it) }
  require every level in levels {
    every it in level { (depths.get(it) else 0) > 0 }
  }

  claim are_least_depths(thesaurus, tops, depths)

  prove every at, level in levels {
    every it in level { (depths.get(it) else 0) == at + 1 }
  }

  prove every child: Subject {
    every parent: Subject {
      if thesaurus.has_link(child, parent) and depths[parent] > 0 {
        0 < depths[child] <= depths[parent] + 1
      }
    }
  }

  prove every subject: Subject {
    if subject < depths.size { depths[subject] > 0 }
  } by {
    if tops.first_where(it => thesaurus.is_within(subject, it)) is some(top) {
      holds_within(thesaurus, subject, top, it => (depths.get(it) else 0) > 0)
    }
  }
}

proof fn no_way_is_shorter(
  thesaurus: Thesaurus,
  tops: [Subject],
  depths: [Size],
  top: Subject,
  subject: Subject,
  links: Int,
) {
  require are_least_depths(thesaurus, tops, depths), top < depths.size, tops.has(top)
  require thesaurus.leads_down(top, subject, links)
  claim subject < depths.size and depths[subject] <= links + 1
  decreases links

  if subject != top
      and thesaurus.broader[subject].first_where(it => thesaurus.leads_down(top, it, links - 1))
        is some(parent) {
    no_way_is_shorter(thesaurus, tops, depths, top, parent, links - 1)
  }
}
