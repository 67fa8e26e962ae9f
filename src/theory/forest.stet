// A limit on every price on a map, which says how wide a table's cells have to be.
import ../trails { Place, Segment, Trails }
import ./capped
import ./cheapest { price, total }
import ./pieces { joins, piece }

// Leaves out each segment that would close a loop.
pub spec fn forest(route: [Segment]) -> [Segment] {
  claim every segment in result { route.has(segment) }

  last = route.last() else return []
  earlier = forest(route[..route.size - 1])
  if joins(earlier, last.from, last.to) { earlier } else { earlier + [last] }
}

// Every price on the map is less than the cap, so a cell never confuses one with "impossible".
pub spec fn fits(trails: Trails, cap: Int) -> Bool {
  opaque
  any level: u32 { most_cost(trails, level) < cap }
}

// A forest has fewer segments than places, and each costs at most the level plus its own excess
// over that. So for any level, no forest costs more than this.
spec fn most_cost(trails: Trails, level: u32) -> Int {
  max(trails.place_count - 1, 0) * level + excess(trails.segments, level)
}

spec fn excess(route: [Segment], level: Int) -> Int {
  route.sum(segment => max(segment.cost - level, 0))
}

// Losing segments can make prices higher, but they still fit.
pub proof fn fits_without(trails: Trails, blocked: [Size], cap: Int) {
  require fits(trails, cap)

  claim if trails.without(blocked) returns after { fits(after, cap) }
}

pub proof fn price_fits(trails: Trails, sites: [Place], cap: Int) {
  require fits(trails, cap)

  claim if price(trails, sites) is some(cost) { 0 <= cost < cap }

  if price(trails, sites) is not none {
    spanning = forest(trails.segments)
    merges_pieces(trails.segments, trails.place_count)
    prove every level: u32 { total(spanning) <= most_cost(trails, level) } by {
      pays_by_level(trails.segments, level)
    }

    joins_as_much(trails.segments)
    pieces.no_line_divides(trails.segments, place => piece(spanning, place))
    cheapest.price_is_least(trails, sites, spanning)
  }
}

// Sites can be connected just if each has a path to one of them.
pub proof fn needs_every_path(trails: Trails, sites: [Place], root: Place, cap: u64) {
  require fits(trails, cap), sites.has(root)

  claim (price(trails, sites) is not none)
    == every site in sites { capped.distance(trails, root, site, cap) < cap }

  prove every site in sites {
    (capped.distance(trails, root, site, cap) < cap) == joins(trails.segments, root, site)
  } by {
    path_means_joined(trails, root, site, cap)
  }
}

pub proof fn path_means_joined(trails: Trails, from: Place, to: Place, cap: u64) {
  require fits(trails, cap)

  claim (capped.distance(trails, from, to, cap) < cap) == joins(trails.segments, from, to)

  price_fits(trails, [from, to], cap)
}

// No price is more than the dearest segments cost, one fewer than the places.
pub proof fn dearest_are_a_limit(trails: Trails, costs: [Int], count: Int) {
  require is_permutation(costs, trails.segments.map(segment => Int(segment.cost)))
  require every j in 0..costs.size {
    every i in 0..j { costs[i] <= costs[j] }
  }

  require count == max(trails.place_count - 1, 0)

  claim fits(trails, costs[max(costs.size - count, 0)..].sum() + 1)

  first = max(costs.size - count, 0)
  prove every cost in costs { 0 <= cost <= u32.max_value() }
  level = if first == 0 { 0 } else { costs[first - 1] }
  prove trails.segments.sum(segment => max(segment.cost - level, 0))
    == costs.sum(cost => max(cost - level, 0))
  sum_bounds(costs[..first], cost => max(cost - level, 0), 0, 0)
  excess_of_the_dear(costs[first..], level)
}

proof fn joins_as_much(route: [Segment]) {
  claim every segment in route { joins(forest(route), segment.from, segment.to) }

  if route.size > 0 {
    earlier = route[..route.size - 1]
    joins_as_much(earlier)
  }
}

// Counts the places that give their name to a piece.
spec fn piece_count(route: [Segment], places: Size) -> Int {
  claim result >= 0

  if places == 0 { return 0 }
  piece_count(route, places - 1) + Int(piece(route, places - 1) == places - 1)
}

proof fn merges_pieces(route: [Segment], places: Size) {
  require every segment in route { segment.from < places and segment.to < places }

  claim forest(route).size + piece_count(forest(route), places) == places
  claim places == 0 or piece_count(forest(route), places) > 0

  if route.last() is some(last) {
    earlier = forest(route[..route.size - 1])
    merges_pieces(route[..route.size - 1], places)
    names_stay_on_the_map(earlier, places)
    if not joins(earlier, last.from, last.to) { takes_one_name(earlier, last, places) }
  } else {
    all_are_apart(places)
  }

  if places > 0 {
    counts_a_name(forest(route), piece(forest(route), 0), places)
  }
}

proof fn all_are_apart(places: Size) { claim piece_count([], places) == places }

proof fn counts_a_name(route: [Segment], name: Place, places: Size) {
  require name < places, piece(route, name) == name

  claim piece_count(route, places) > 0
}

proof fn names_stay_on_the_map(route: [Segment], places: Size) {
  require every segment in route { segment.from < places and segment.to < places }

  claim every place: Place { (piece(route, place) < places) == (place < places) }
  claim every place: Place { piece(route, piece(route, place)) == piece(route, place) }

  pieces.no_line_divides(route, place => Int(place < places))
  pieces.larger_route_joins_more(route, route)
}

proof fn takes_one_name(route: [Segment], added: Segment, places: Size) {
  require not joins(route, added.from, added.to)

  claim piece_count(route + [added], places)
    == piece_count(route, places) - Int(piece(route, added.to) < places)

  pieces.larger_route_joins_more(route, route)
  if places > 0 { takes_one_name(route, added, places - 1) }
}

proof fn pays_by_level(route: [Segment], level: Int) {
  claim forest(route).size <= route.size
  claim total(forest(route)) <= forest(route).size * level + excess(route, level)

  if route.size > 0 { pays_by_level(route[..route.size - 1], level) }
}

pub proof fn excess_of_the_dear(costs: [Int], level: Int) {
  require every cost in costs { cost >= level }

  claim costs.sum(cost => max(cost - level, 0)) == costs.sum() - costs.size * level
}
