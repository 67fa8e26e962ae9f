// The Floyd-Warshall method on exact numbers, and the proof that it finds the cheapest paths. Both
// tables of distances are proved to follow it.
import ../trails { Place, Segment, Trails }
import ./capped { distance }
import ./cheapest { cheapest_route }

// The cheapest way between two places by one segment at most.
pub spec fn direct(segments: [Segment], from: Place, to: Place, cap: u64) -> Int {
  claim 0 <= result <= cap and (from != to or result == 0)

  last = segments.last() else return if from == to { 0 } else { cap }
  earlier = direct(segments[..segments.size - 1], from, to, cap)
  is_between = (last.from, last.to) == (from, to) or (last.to, last.from) == (from, to)
  if is_between { min(earlier, Int(last.cost)) } else { earlier }
}

// The cheapest way that only passes through the first `vias` places.
pub spec fn through(trails: Trails, vias: Size, from: Place, to: Place, cap: u64) -> Int {
  opaque

  claim 0 <= result <= direct(trails.segments, from, to, cap)

  if vias == 0 { return direct(trails.segments, from, to, cap) }

  via = vias - 1
  detour = through(trails, via, from, via, cap) + through(trails, via, via, to, cap)
  min(through(trails, via, from, to, cap), detour)
}

pub proof fn starts(trails: Trails, cap: u64) {
  claim every from: Place {
    every to: Place {
      through(trails, 0, from, to, cap) == direct(trails.segments, from, to, cap)
    }
  }
}

pub proof fn takes_a_round(trails: Trails, via: Size, cap: u64) {
  require via < trails.place_count

  claim every from: Place {
    every to: Place {
      detour = through(trails, via, from, via, cap) + through(trails, via, via, to, cap)
      through(trails, via + 1, from, to, cap) == min(through(trails, via, from, to, cap), detour)
    }
  }
}

pub proof fn ends(trails: Trails, cap: u64) {
  claim every from: Place {
    every to: Place {
      through(trails, trails.place_count, from, to, cap) == distance(trails, from, to, cap)
    }
  } by {
    finds_the_distance(trails, from, to, cap)
  }
}

proof fn finds_the_distance(trails: Trails, from: Place, to: Place, cap: u64) {
  claim through(trails, trails.place_count, from, to, cap) == distance(trails, from, to, cap)

  all = trails.place_count
  is_a_path(trails, all, from, to, cap)
  if distance(trails, from, to, cap) < cap {
    capped.is_paid(trails, [from, to], cap)
    route = cheapest_route(trails, [from, to])
    prove every segment in route {
      climb =
        through(trails, all, from, segment.to, cap) - through(trails, all, from, segment.from, cap)
      -Int(segment.cost) <= climb <= segment.cost
    } by {
      direct_is_least(trails.segments, segment, cap)
      has_every_detour(trails, all, from, segment.from, segment.to, cap)
      has_every_detour(trails, all, from, segment.to, segment.from, cap)
    }

    capped.pays_for_its_climb(route, place => through(trails, all, from, place, cap), from, to)
  }
}

pub proof fn is_a_path(trails: Trails, vias: Size, from: Place, to: Place, cap: u64) {
  claim distance(trails, from, to, cap) <= through(trails, vias, from, to, cap)

  if vias == 0 {
    direct_is_a_path(trails, trails.segments, from, to, cap)
  } else {
    via = vias - 1
    is_a_path(trails, via, from, to, cap)
    is_a_path(trails, via, from, via, cap)
    is_a_path(trails, via, via, to, cap)
    capped.no_detour_is_shorter(trails, from, via, to, cap)
  }
}

proof fn direct_is_a_path(trails: Trails, segments: [Segment], from: Place, to: Place, cap: u64) {
  require cheapest.lies_on(trails, segments)

  claim distance(trails, from, to, cap) <= direct(segments, from, to, cap)

  if segments.last() is some(last) {
    direct_is_a_path(trails, segments[..segments.size - 1], from, to, cap)
    capped.a_segment_is_a_path(trails, last, cap)
  }
}

proof fn direct_is_least(segments: [Segment], segment: Segment, cap: u64) {
  require segments.has(segment)

  claim direct(segments, segment.from, segment.to, cap) <= segment.cost
  claim direct(segments, segment.to, segment.from, cap) <= segment.cost
}

proof fn has_every_detour(
  trails: Trails,
  vias: Size,
  from: Place,
  via: Place,
  to: Place,
  cap: u64,
) {
  require via < vias <= trails.place_count

  claim through(trails, vias, from, to, cap)
    <= through(trails, vias, from, via, cap) + through(trails, vias, via, to, cap)

  last = vias - 1
  if via < last {
    has_every_detour(trails, last, from, via, to, cap)
    has_every_detour(trails, last, from, via, last, cap)
    has_every_detour(trails, last, last, via, to, cap)
  }
}
