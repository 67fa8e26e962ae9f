// What a price is, in the spec's words.
import ../trails { Place, Segment, Trails }
import ./pieces { connects, joins, piece }

// The least that any set of the map's segments costs, of those sets that connect the sites. It's
// none if the whole map doesn't connect them.
pub spec fn price(trails: Trails, sites: [Place]) -> Int? {
  opaque
  if connects(trails.segments, sites) { total(best_set([], trails.segments, sites)) } else { none }
}

// Tries every way to add some of the `rest` to those that are `chosen`.
pub spec fn best_set(chosen: [Segment], rest: [Segment], sites: [Place]) -> [Segment] {
  decreases rest.size

  last = rest.last() else return chosen
  taken = best_set(chosen + [last], rest[..rest.size - 1], sites)
  left = best_set(chosen, rest[..rest.size - 1], sites)
  if connects(left, sites) and total(left) <= total(taken) { left } else { taken }
}

pub spec fn total(route: [Segment]) -> Int { route.sum(segment => Int(segment.cost)) }

pub spec fn lies_on(trails: Trails, route: [Segment]) -> Bool {
  every segment in route { trails.segments.has(segment) }
}

pub spec fn cheapest_route(trails: Trails, sites: [Place]) -> [Segment] {
  opaque
  best_set([], trails.segments, sites)
}

// Some of the map's segments connect the sites for just their price.
pub proof fn price_is_paid(trails: Trails, sites: [Place]) {
  claim (price(trails, sites) is not none) == connects(trails.segments, sites)
  claim if price(trails, sites) is some(cost) {
    route = cheapest_route(trails, sites)
    lies_on(trails, route) and connects(route, sites) and total(route) == cost and cost >= 0
  }

  best_set_connects([], trails.segments, sites)
}

// No segments connect them for less.
pub proof fn price_is_least(trails: Trails, sites: [Place], route: [Segment]) {
  require lies_on(trails, route), connects(route, sites)

  claim price(trails, sites) is some(cost) and cost <= total(route)

  pieces.larger_route_joins_more(route, trails.segments)
  best_set_is_least([], trails.segments, sites, route)
}

// More sites never cost less, and are never possible where fewer are impossible.
pub proof fn more_sites_cost_no_less(trails: Trails, fewer: [Place], more: [Place]) {
  require every site in fewer { more.has(site) }

  claim if price(trails, more) is some(cost) { price(trails, fewer) is some(less) and less <= cost }

  price_is_paid(trails, more)
  if price(trails, more) is not none { price_is_least(trails, fewer, cheapest_route(trails, more)) }
}

pub spec fn same_sites(one: [Place], other: [Place]) -> Bool {
  (every site in one { other.has(site) }) and (every site in other { one.has(site) })
}

// Neither the order of the sites nor a repeat changes their price.
pub proof fn same_sites_cost_the_same(trails: Trails, one: [Place], other: [Place]) {
  require same_sites(one, other)

  claim price(trails, one) == price(trails, other)

  more_sites_cost_no_less(trails, one, other)
  more_sites_cost_no_less(trails, other, one)
}

proof fn best_set_connects(chosen: [Segment], rest: [Segment], sites: [Place]) {
  decreases rest.size

  claim every segment in best_set(chosen, rest, sites) { chosen.has(segment) or rest.has(segment) }
  claim if connects(chosen + rest, sites) { connects(best_set(chosen, rest, sites), sites) }

  if rest.last() is some(last) {
    earlier = rest[..rest.size - 1]
    best_set_connects(chosen + [last], earlier, sites)
    best_set_connects(chosen, earlier, sites)
    pieces.larger_route_joins_more(chosen + rest, chosen + [last] + earlier)
  }
}

proof fn best_set_is_least(chosen: [Segment], rest: [Segment], sites: [Place], route: [Segment]) {
  require every segment in route { rest.has(segment) }
  require connects(chosen + route, sites)
  decreases rest.size

  claim connects(best_set(chosen, rest, sites), sites)
  claim total(best_set(chosen, rest, sites)) <= total(chosen) + total(route)

  if rest.last() is some(last) {
    earlier = rest[..rest.size - 1]
    if route.has(last) {
      others = route.filter(segment => segment != last)
      pieces.larger_route_joins_more(chosen + route, chosen + [last] + others)
      best_set_is_least(chosen + [last], earlier, sites, others)
    } else {
      best_set_is_least(chosen, earlier, sites, route)
      pieces.larger_route_joins_more(chosen + route, chosen + [last] + earlier)
      best_set_connects(chosen + [last], earlier, sites)
    }
  }
}
