// Facts about which subjects are within which others.
part of thesaurus

proof fn way_shows_within(thesaurus: Thesaurus, subject: Subject, top: Subject, way: Way) {
  require thesaurus.leads_down(top, subject, way.links)
  claim thesaurus.is_within(subject, top)
}

proof fn within_itself(thesaurus: Thesaurus, subject: Subject) {
  claim thesaurus.is_within(subject, subject)
}

pub proof fn within_by_link(thesaurus: Thesaurus, subject: Subject, parent: Subject, top: Subject) {
  require thesaurus.has_link(subject, parent), thesaurus.is_within(parent, top)
  claim thesaurus.is_within(subject, top)

  prove every way: Way {
    if thesaurus.leads_down(top, parent, way.links) { thesaurus.is_within(subject, top) }
  } by {
    way_shows_within(thesaurus, subject, top, Way { links: way.links + 1 })
  }
}

pub spec fn Thesaurus.passes_down(self, holds: fn(Subject) -> Bool) -> Bool {
  every subject: Subject {
    every parent: Subject {
      if @has_link(subject, parent) and holds(parent) { holds(subject) }
    }
  }
}

proof fn holds_along_way(
  thesaurus: Thesaurus,
  subject: Subject,
  top: Subject,
  links: Int,
  holds: fn(Subject) -> Bool,
) {
  require thesaurus.passes_down(holds), holds(top), thesaurus.leads_down(top, subject, links)
  claim holds(subject)
  decreases links

  if subject != top
      and thesaurus.broader[subject].first_where(it => thesaurus.leads_down(top, it, links - 1))
        is some(parent) {
    holds_along_way(thesaurus, parent, top, links - 1, holds)
  }
}

// What's true of `top`, and passes down every link, is true of all that's within it.
pub proof fn holds_within(
  thesaurus: Thesaurus,
  subject: Subject,
  top: Subject,
  holds: fn(Subject) -> Bool,
) {
  require thesaurus.passes_down(holds), holds(top), thesaurus.is_within(subject, top)
  claim holds(subject)

  prove every way: Way {
    if thesaurus.leads_down(top, subject, way.links) { holds(subject) }
  } by {
    holds_along_way(thesaurus, subject, top, way.links, holds)
  }
}

pub proof fn within_both(thesaurus: Thesaurus, subject: Subject, middle: Subject, top: Subject) {
  require thesaurus.is_within(subject, middle), thesaurus.is_within(middle, top)
  claim thesaurus.is_within(subject, top)

  prove every child: Subject {
    every parent: Subject {
      if thesaurus.has_link(child, parent) and thesaurus.is_within(parent, top) {
        thesaurus.is_within(child, top)
      }
    }
  } by {
    within_by_link(thesaurus, child, parent, top)
  }

  holds_within(thesaurus, subject, middle, it => thesaurus.is_within(it, top))
}

// Browsing from each of a book's routes does lead down to one of its tags.
pub proof fn route_leads_to_tag(thesaurus: Thesaurus, tags: [Subject], routes: [Subject], at: Int) {
  require thesaurus.are_routes(tags, routes), 0 <= at < routes.size
  claim any tag in tags { thesaurus.is_within(tag, routes[at]) }
  decreases at

  within_itself(thesaurus, routes[at])
  if routes[..at].find_where(it => thesaurus.has_link(it, routes[at])) is some(earlier) {
    route_leads_to_tag(thesaurus, tags, routes, earlier)
    within_by_link(thesaurus, routes[earlier], routes[at], routes[at])
    if tags.first_where(tag => thesaurus.is_within(tag, routes[earlier])) is some(found) {
      within_both(thesaurus, found, routes[earlier], routes[at])
    }
  }
}

pub proof fn above_route_is_route(
  thesaurus: Thesaurus,
  routes: [Subject],
  route: Subject,
  top: Subject,
) {
  require thesaurus.has_all_broader(routes), routes.has(route), thesaurus.is_within(route, top)
  claim routes.has(top)

  if not routes.has(top) {
    holds_within(thesaurus, route, top, it => not routes.has(it))
  }
}

pub proof fn routes_are_above_tags(
  thesaurus: Thesaurus,
  tags: [Subject],
  routes: [Subject],
  top: Subject,
) {
  require thesaurus.are_routes(tags, routes)
  claim routes.has(top) == any tag in tags { thesaurus.is_within(tag, top) }

  if routes.find(top) is some(at) { route_leads_to_tag(thesaurus, tags, routes, at) }
  if tags.first_where(tag => thesaurus.is_within(tag, top)) is some(found) {
    above_route_is_route(thesaurus, routes, found, top)
  }
}

// A place leads up only to a subject that was already above.
pub proof fn places_add_no_route(
  thesaurus: Thesaurus,
  places: Places,
  placed: Thesaurus,
  routes: [Subject],
) {
  require thesaurus.allows(places), placed.is_with_places(thesaurus, places)
  require thesaurus.has_all_broader(routes)
  claim placed.has_all_broader(routes)

  prove every route in routes {
    every parent: Subject {
      if placed.has_link(route, parent) { routes.has(parent) }
    }
  } by {
    if places.has(route) { above_route_is_route(thesaurus, routes, route, parent) }
  }
}
