// Why attaching a site keeps a network whole, and why the places on its paths come free.
part of networks

// The place is on a cheapest way between the path's ends.
spec fn is_between(trails: Trails, path: Path, place: Int) -> Bool {
  0 <= place < trails.place_count
    and shortest(trails, path.from, place) + shortest(trails, place, path.to)
      <= shortest(trails, path.from, path.to)
}

spec fn is_way_in(
  trails: Trails,
  paths: [Path],
  site: Place,
  gap: Int,
  position: Int,
  place: Int,
) -> Bool {
  0 <= position < paths.size
    and is_between(trails, paths[position], place)
    and gap == shortest(trails, site, place)
}

proof fn steps_stay_between(trails: Trails, path: Path, place: Place) {
  require is_between(trails, path, place), shortest(trails, path.from, path.to) < unreachable

  claim every next: Place {
    if shortest(trails, place, next) + shortest(trails, next, path.to)
        <= shortest(trails, place, path.to) {
      is_between(trails, path, next)
    }
  } by {
    capped.no_detour_is_shorter(trails, path.from, place, next, unreachable)
    capped.stays_on_the_map(trails, [place, next], unreachable)
  }
}

proof fn cuts_a_path(
  trails: Trails,
  was: [Path],
  now: [Path],
  position: Int,
  place: Place,
  sites: [Place],
) {
  require is_network(trails, was, sites, length(trails, was)), trails.place_count <= 256
  require 0 <= position < was.size, is_between(trails, was[position], place)
  require if place == was[position].from or place == was[position].to {
    now == was
  } else {
    now
      == was.with_item_at(position, Path { from: was[position].from, to: u8(place) })
        + [Path { from: u8(place), to: was[position].to }]
  }

  claim is_network(trails, now, sites + [place], length(trails, was))

  met = was[position]
  capped.no_detour_is_shorter(trails, met.from, place, met.to, unreachable)
  paths.ends_are_tied(now)
  if now != was { paths.route_joins_as_much(was, paths.links(now)) }
}

proof fn adds_a_spur(
  trails: Trails,
  was: [Path],
  now: [Path],
  place: Place,
  site: Place,
  sites: [Place],
) {
  require is_network(trails, was, sites + [place], length(trails, was)), trails.place_count <= 256
  require place < trails.place_count, site < trails.place_count
  require now == paths.with_path(was, u8(place), u8(site))

  claim is_network(trails, now, sites + [site], length(trails, was) + shortest(trails, site, place))

  capped.goes_both_ways(trails, site, place, unreachable)
  capped.one_place_is_free(trails, [site, site], site, unreachable)
}

// The places so far cost no more than the way from the path's start to the next place.
spec fn has_walked(trails: Trails, path: Path, walked: [Place], next: Int) -> Bool {
  0 <= next < trails.place_count
    and (walked + [next])[0] == path.from
    and capped_price(trails, walked + [next], unreachable) + shortest(trails, next, path.to)
      <= shortest(trails, path.from, path.to)
}

proof fn walks_on(trails: Trails, path: Path, walked: [Place], place: Place) {
  require has_walked(trails, path, walked, place),
    shortest(trails, path.from, path.to) < unreachable

  claim every next: Place {
    if shortest(trails, place, next) + shortest(trails, next, path.to)
        <= shortest(trails, place, path.to) {
      has_walked(trails, path, walked + [place], next)
    }
  } by {
    capped.adds_up(trails, walked + [place], [place, next], walked + [place] + [next], unreachable)
    capped.stays_on_the_map(trails, [place, next], unreachable)
  }
}

// The route costs no more than the paths, joins each one's ends, and passes through the places.
spec fn follows_paths(trails: Trails, route: [Segment], done: [Path], places: [Place]) -> Bool {
  cheapest.lies_on(trails, route)
    and cheapest.total(route) <= length(trails, done)
    and (every path in done { joins(route, path.from, path.to) })
    and every place in places {
      any path in done { joins(route, place, path.from) }
    }
}

proof fn follows_one_more(
  trails: Trails,
  route: [Segment],
  done: [Path],
  places: [Place],
  path: Path,
  walked: [Place],
) {
  require follows_paths(trails, route, done, places), walked.has(path.from), walked.has(path.to)
  require capped_price(trails, walked, unreachable)
    <= shortest(trails, path.from, path.to)
    < unreachable

  claim follows_paths(
    trails,
    route + cheapest.cheapest_route(trails, walked),
    done + [path],
    places + walked,
  )

  added = cheapest.cheapest_route(trails, walked)
  capped.is_paid(trails, walked, unreachable)
  pieces.larger_route_joins_more(route, route + added)
  pieces.larger_route_joins_more(added, route + added)
}

proof fn connects_the_places(
  trails: Trails,
  route: [Segment],
  done: [Path],
  sites: [Place],
  places: [Place],
) {
  require follows_paths(trails, route, done, places), paths.reach(done, sites)

  claim capped_price(trails, sites + places, unreachable) <= length(trails, done)

  paths.route_joins_as_much(done, route)
  capped.is_least(trails, sites + places, route, unreachable)
}
