// Prices as a table's cells hold them, and the facts that every solver here relies on. A price
// stops at `cap`, which also stands for "impossible".
import ../trails { Place, Segment, Trails }
import ./cheapest { cheapest_route, lies_on, price, total }
import ./pieces { around, connects, joins }

pub spec fn capped_price(trails: Trails, sites: [Place], cap: u64) -> Int {
  opaque

  claim 0 <= result <= cap

  proof cheapest.price_is_paid(trails, sites)

  min(price(trails, sites) else Int(cap), Int(cap))
}

pub spec fn distance(trails: Trails, from: Place, to: Place, cap: u64) -> Int {
  capped_price(trails, [from, to], cap)
}

pub proof fn stops_at_cap(trails: Trails, sites: [Place], cap: u64) {
  claim capped_price(trails, sites, cap) == min(price(trails, sites) else Int(cap), Int(cap))
}

pub proof fn is_paid(trails: Trails, sites: [Place], cap: u64) {
  require capped_price(trails, sites, cap) < cap

  claim lies_on(trails, cheapest_route(trails, sites))
  claim connects(cheapest_route(trails, sites), sites)
  claim total(cheapest_route(trails, sites)) == capped_price(trails, sites, cap)

  cheapest.price_is_paid(trails, sites)
}

pub proof fn is_least(trails: Trails, sites: [Place], route: [Segment], cap: u64) {
  require lies_on(trails, route), connects(route, sites)

  claim capped_price(trails, sites, cap) <= total(route)

  cheapest.price_is_least(trails, sites, route)
}

pub proof fn grows(trails: Trails, fewer: [Place], more: [Place], cap: u64) {
  require every site in fewer { more.has(site) }

  claim capped_price(trails, fewer, cap) <= capped_price(trails, more, cap)

  cheapest.more_sites_cost_no_less(trails, fewer, more)
}

// Two networks that share a place make one network.
pub proof fn adds_up(trails: Trails, one: [Place], other: [Place], both: [Place], cap: u64) {
  require any shared in one { other.has(shared) }
  require every site in both { one.has(site) or other.has(site) }

  claim capped_price(trails, both, cap)
    <= capped_price(trails, one, cap) + capped_price(trails, other, cap)

  if capped_price(trails, one, cap) < cap and capped_price(trails, other, cap) < cap {
    is_paid(trails, one, cap)
    is_paid(trails, other, cap)
    route = cheapest_route(trails, one) + cheapest_route(trails, other)
    pieces.larger_route_joins_more(cheapest_route(trails, one), route)
    pieces.larger_route_joins_more(cheapest_route(trails, other), route)
    is_least(trails, both, route, cap)
  }
}

pub proof fn one_place_is_free(trails: Trails, sites: [Place], place: Place, cap: u64) {
  require every site in sites { site == place }

  claim capped_price(trails, sites, cap) == 0

  is_least(trails, sites, [], cap)
}

pub proof fn goes_both_ways(trails: Trails, from: Place, to: Place, cap: u64) {
  claim distance(trails, from, to, cap) == distance(trails, to, from, cap)

  grows(trails, [from, to], [to, from], cap)
  grows(trails, [to, from], [from, to], cap)
}

pub proof fn no_detour_is_shorter(trails: Trails, from: Place, via: Place, to: Place, cap: u64) {
  claim distance(trails, from, to, cap)
    <= distance(trails, from, via, cap) + distance(trails, via, to, cap)

  adds_up(trails, [from, via], [via, to], [from, to], cap)
}

pub proof fn a_segment_is_a_path(trails: Trails, segment: Segment, cap: u64) {
  require trails.segments.has(segment)

  claim distance(trails, segment.from, segment.to, cap) <= segment.cost
  claim distance(trails, segment.to, segment.from, cap) <= segment.cost

  is_least(trails, [segment.from, segment.to], [segment], cap)
}

pub proof fn stays_on_the_map(trails: Trails, sites: [Place], cap: u64) {
  require capped_price(trails, sites, cap) < cap, any site in sites { site < trails.place_count }

  claim every site in sites { site < trails.place_count }

  is_paid(trails, sites, cap)
  pieces.no_line_divides(cheapest_route(trails, sites), place => Int(place < trails.place_count))
}

// A route, taken apart at one of its places: a step from there to the `next` place, the segments
// on the near side of that step, and those on the far side.
pub spec data Parts { step: Segment, next: Place, near: List<Segment>, far: List<Segment> }

// The route has to lead from the place to some `other`.
pub spec fn take_apart(route: [Segment], place: Place, other: Place) -> Parts {
  opaque

  require other != place, joins(route, other, place)

  claim route.has(result.step)
  claim (result.step.from, result.step.to) == (place, result.next)
    or (result.step.to, result.step.from) == (place, result.next)
  claim result.near.size < route.size and result.far.size < route.size
  claim every segment in result.near { route.has(segment) }
  claim every segment in result.far { route.has(segment) }
  claim total(result.near) + result.step.cost + total(result.far) <= total(route)
  claim every site: Place {
    if joins(route, site, place) {
      joins(result.near, site, place) or joins(result.far, site, result.next)
    }
  }

  proof if not route.any(segment => segment.from == place or segment.to == place) {
    pieces.no_line_divides(route, site => Int(site == place))
  }

  at = route.find_where(segment => segment.from == place or segment.to == place) else never
  step = route[at]
  next = if step.from == place { step.to } else { step.from }
  rest = route.without(at)
  proof {
    pieces.ends_are_joined(rest)
    prove every segment in route { segment == step or rest.has(segment) }
    pieces.no_line_divides(route, site => Int(joins(rest, site, place) or joins(rest, site, next)))
    pieces.a_piece_joins_itself(rest, place)
    pieces.a_piece_joins_itself(rest, next)
  }

  far = if joins(rest, next, place) { [] } else { around(rest, next) }
  prove total(around(rest, place)) + total(far) <= total(rest)
  Parts { step, next, near: around(rest, place), far }
}

// If no segment climbs by more than it costs, then no route does.
pub proof fn pays_for_its_climb(
  route: [Segment],
  height: fn(Place) -> Int,
  from: Place,
  to: Place,
) {
  require every segment in route {
    -Int(segment.cost) <= height(segment.to) - height(segment.from) <= segment.cost
  }

  require joins(route, to, from)
  decreases route.size

  claim height(to) - height(from) <= total(route)

  if to != from {
    parts = take_apart(route, from, to)
    if joins(parts.near, to, from) {
      pays_for_its_climb(parts.near, height, from, to)
    } else {
      pays_for_its_climb(parts.far, height, parts.next, to)
    }
  }
}
