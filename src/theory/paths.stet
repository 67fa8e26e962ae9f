// What it means for cheapest paths to make a network, by meeting at their ends.
import ../atlas { Path, shortest, unreachable }
import ../network { Network }
import ../trails { Place, Segment, Trails }
import ./capped { capped_price }
import ./cheapest { cheapest_route, lies_on, total }
import ./pieces { joins, piece }

// The paths are in one piece that has every site, and the cost is their exact sum.
pub spec fn is_network(trails: Trails, paths: [Path], sites: [Place], cost: Int) -> Bool {
  are_on_map(trails, paths) and reach(paths, sites) and length(trails, paths) == cost
}

pub spec fn are_on_map(trails: Trails, paths: [Path]) -> Bool {
  every path in paths {
    path.from < trails.place_count and path.to < trails.place_count
  }
}

pub spec fn reach(paths: [Path], sites: [Place]) -> Bool {
  not paths.is_empty()
    and (every path in paths { ties(paths, path.from, paths[0].from) })
    and (every site in sites { ties(paths, site, paths[0].from) })
}

pub spec fn length(trails: Trails, paths: [Path]) -> Int {
  paths.sum(path => shortest(trails, path.from, path.to))
}

pub spec fn ties(paths: [Path], one: Place, other: Place) -> Bool {
  joins(links(paths), one, other)
}

pub spec fn links(paths: [Path]) -> [Segment] {
  paths.map(path => Segment { id: 0, from: path.from, to: path.to, cost: 0 })
}

pub proof fn ends_are_tied(paths: [Path]) {
  claim every path in paths { ties(paths, path.from, path.to) }
}

// A route that joins the ends of each path joins all that they tie.
pub proof fn route_joins_as_much(paths: [Path], route: [Segment]) {
  require every path in paths { joins(route, path.from, path.to) }

  claim every place: Place { joins(route, piece(links(paths), place), place) }
}

// The map's own segments along the paths.
pub spec fn route_of(trails: Trails, paths: [Path]) -> [Segment] {
  opaque

  require length(trails, paths) < unreachable

  claim lies_on(trails, result) and total(result) == length(trails, paths)
  claim every path in paths { joins(result, path.from, path.to) }

  last = paths.last() else return []
  ends: List<Place> = [last.from, last.to]
  earlier = route_of(trails, paths[..paths.size - 1])
  route = earlier + cheapest_route(trails, ends)
  proof {
    capped.is_paid(trails, ends, unreachable)
    pieces.larger_route_joins_more(earlier, route)
    pieces.larger_route_joins_more(cheapest_route(trails, ends), route)
    prove ends.has(last.from) and ends.has(last.to)
  }

  route
}

// So paths can't cost less than the price of the sites that they reach.
pub proof fn cost_at_least_the_price(trails: Trails, paths: [Path], sites: [Place]) {
  require reach(paths, sites)

  claim capped_price(trails, sites, unreachable) <= length(trails, paths)

  if length(trails, paths) < unreachable {
    route_joins_as_much(paths, route_of(trails, paths))
    capped.is_least(trails, sites, route_of(trails, paths), unreachable)
  }
}

// A cheapest network's own segments can serve as its paths.
pub proof fn stand_for_segments(trails: Trails, found: Network, paths: [Path], sites: [Place]) {
  require lies_on(trails, found.segments),
    cheapest.price(trails, sites) == found.cost,
    found.cost <= unreachable
  require sites.size >= 2, sites[0] != sites[1]
  require every site in sites { network.visits(found.start, found.segments, site) }
  require paths.size == found.segments.size
  require every i, segment in found.segments {
    paths[i].from == segment.from and paths[i].to == segment.to
  }

  claim is_network(trails, paths, sites, found.cost)

  prove sites.has(sites[0]) and sites.has(sites[1]) and not paths.is_empty()

  visited = sites + found.segments.map(segment => segment.from)
  network.connects_what_it_visits(found, visited)
  ends_are_tied(paths)
  pieces.no_line_divides(found.segments, place => piece(links(paths), place))
  prove every i, path in paths { visited[sites.size + i] == path.from }
  cost_at_least_the_price(trails, paths, sites)
  capped.stops_at_cap(trails, sites, unreachable)
  cost_at_most_their_segments(trails, found.segments, paths)
}

proof fn cost_at_most_their_segments(trails: Trails, route: [Segment], paths: [Path]) {
  require lies_on(trails, route), paths.size == route.size
  require every i, segment in route { paths[i].from == segment.from and paths[i].to == segment.to }

  claim length(trails, paths) <= total(route)

  if route.last() is some(last) {
    capped.a_segment_is_a_path(trails, last, unreachable)
    cost_at_most_their_segments(trails, route[..route.size - 1], paths[..route.size - 1])
  }
}

// A path that leads nowhere is left out.
pub spec fn with_path(paths: [Path], from: u8, to: u8) -> [Path] {
  if from == to { paths } else { paths + [Path { from, to }] }
}

pub spec fn visits(start: Place, paths: [Path], place: Place) -> Bool {
  place == start or any path in paths { path.to == place }
}

// Each path leaves from the start, or from the end of an earlier one.
pub spec fn grow_from(start: Place, paths: [Path]) -> Bool {
  every i, path in paths { visits(start, paths[..i], path.from) }
}

pub proof fn reach_what_they_visit(start: Place, paths: [Path], sites: [Place]) {
  require grow_from(start, paths),
    not paths.is_empty(),
    every site in sites { visits(start, paths, site) }

  claim reach(paths, sites)

  ends_are_tied(paths)
  first_paths_are_tied(start, paths, paths.size)
}

proof fn first_paths_are_tied(start: Place, paths: [Path], count: Int) {
  require grow_from(start, paths), every path in paths { ties(paths, path.from, path.to) }
  require 0 <= count <= paths.size

  claim every i in 0..count { ties(paths, paths[i].from, start) }

  if count > 0 { first_paths_are_tied(start, paths, count - 1) }
}
