// A second map, which breaks ties among a hand's cheapest networks in the way that the pruned table
// needs. It has a segment for each cheapest path. That costs `scale` times as much, plus a fee of 1
// for being a path at all, and a larger toll for each end that's away from a site. The fees and
// tolls of a whole network come to less than `scale`.
import ../atlas { max_places, shortest, unreachable }
import ../lineup { max_lineup_size }
import ../trails { Place, Segment, Trails }
import ./bitsets { has_several }
import ./branches { Ideal }
import ./capped
import ./cheapest { cheapest_route }

pub const scale = 4096

// It's more than the fees of a path for every site.
pub const toll_rate = 32

pub spec fn toll(sites: [Place], place: Place) -> Int { Int(not sites.has(place)) }

// The ideal table of a hand that the pruned table takes.
pub spec fn is_small(real: Ideal) -> Bool {
  real.trails.place_count <= max_places
    and real.cap == unreachable
    and real.sites.size <= max_lineup_size
    and every site in real.sites { site < real.trails.place_count }
}

pub spec fn weight(real: Ideal, from: Place, to: Place) -> Int {
  if from == to { return 0 }
  scale * shortest(real.trails, from, to)
    + 1
    + toll_rate * (toll(real.sites, from) + toll(real.sites, to))
}

pub spec fn path(real: Ideal, from: Place, to: Place) -> Segment {
  Segment {
    id: from % max_places * max_places + to % max_places,
    from,
    to,
    cost: u32(weight(real, from, to)),
  }
}

// The same hand's ideal table on the second map.
pub spec fn tolled(real: Ideal) -> Ideal {
  opaque
  spec places = real.trails.place_count

  require is_small(real)

  claim result.sites == real.sites
    and result.cap == u64.max_value()
    and result.trails.place_count == places
  claim every segment in result.trails.segments {
    segment.cost == weight(real, segment.from, segment.to)
  }

  claim every from in 0..places {
    every to in 0..places { result.trails.segments.has(path(real, from, to)) }
  }

  trails = Trails {
    place_count: real.trails.place_count,
    segments: first_paths(real, real.trails.place_count * max_places),
  }

  Ideal { trails, sites: real.sites, cap: u64.max_value() }
}

spec fn first_paths(real: Ideal, count: Size) -> [Segment] {
  opaque
  spec places = real.trails.place_count

  require is_small(real), count <= places * max_places

  claim result.size <= count and every segment in result { segment.id < count }
  claim every i in 1..result.size { result[i - 1].id < result[i].id }
  claim every segment in result {
    segment.from < places
      and segment.to < places
      and segment.cost == weight(real, segment.from, segment.to)
  }

  claim every from in 0..places {
    every to in 0..places {
      if from * max_places + to < count { result.has(path(real, from, to)) }
    }
  }

  if count == 0 { return [] }
  (from, to) = ((count - 1) / max_places, (count - 1) % max_places)
  first_paths(real, count - 1)
    + if to < real.trails.place_count { [path(real, from, to)] } else { [] }
}

// No detour on the second map is cheaper than its own segment.
pub proof fn distance_is_weight(real: Ideal, from: Place, to: Place) {
  require is_small(real), from < real.trails.place_count, to < real.trails.place_count

  claim tolled(real).distance(from, to) == weight(real, from, to)

  second = tolled(real)
  capped.a_segment_is_a_path(second.trails, path(real, from, to), second.cap)
  capped.is_paid(second.trails, [from, to], second.cap)
  route = cheapest_route(second.trails, [from, to])
  prove every segment in route {
    -Int(segment.cost)
      <= weight(real, from, segment.to) - weight(real, from, segment.from)
      <= segment.cost
  } by {
    capped.goes_both_ways(real.trails, segment.from, segment.to, unreachable)
    capped.no_detour_is_shorter(real.trails, from, segment.from, segment.to, unreachable)
    capped.no_detour_is_shorter(real.trails, from, segment.to, segment.from, unreachable)
  }

  capped.pays_for_its_climb(route, place => weight(real, from, place), from, to)
}

pub spec fn is_subset_of(real: Ideal, subset: Size) -> Bool {
  is_small(real) and 0 < subset < 1 << real.sites.size
}

// A branch of n sites has at most 2n - 1 paths, so its fees and tolls stay small.
pub proof fn adds_little(real: Ideal, subset: Size, end: Place) {
  require is_subset_of(real, subset),
    end < real.trails.place_count,
    real.cell(subset, end) < unreachable
  decreases subset

  claim tolled(real).cell(subset, end)
    <= scale * real.cell(subset, end) + (2 * bitsets.level(subset) - 1) * (2 * toll_rate + 1)

  if has_several(subset) {
    fork = real.best_fork(subset, end)
    bitsets.levels_add_up(subset, fork.one, fork.other)
    adds_little(real, fork.one, fork.place)
    adds_little(real, fork.other, fork.place)
    distance_is_weight(real, fork.place, end)
    branches.parts_can_join(tolled(real), subset, fork.one, fork.other, fork.place)
    branches.a_branch_can_walk(tolled(real), subset, fork.place, end)
  } else {
    one_site_costs_its_path(real, subset, end)
  }
}

// A branch pays in full on the second map, and pays a toll if it ends away from a site.
pub proof fn pays_in_full(real: Ideal, subset: Size, end: Place) {
  require is_subset_of(real, subset), end < real.trails.place_count
  require tolled(real).cell(subset, end) < u64.max_value()
  decreases subset

  claim scale * real.cell(subset, end) + toll_rate * toll(real.sites, end)
    <= tolled(real).cell(subset, end)

  if has_several(subset) {
    fork = tolled(real).best_fork(subset, end)
    pays_in_full(real, fork.one, fork.place)
    pays_in_full(real, fork.other, fork.place)
    distance_is_weight(real, fork.place, end)
    branches.parts_can_join(real, subset, fork.one, fork.other, fork.place)
    branches.a_branch_can_walk(real, subset, fork.place, end)
  } else {
    one_site_costs_its_path(real, subset, end)
  }
}

proof fn one_site_costs_its_path(real: Ideal, subset: Size, end: Place) {
  require is_subset_of(real, subset), not has_several(subset), end < real.trails.place_count

  claim bitsets.level(subset) == 1
  claim scale * real.cell(subset, end) + toll_rate * toll(real.sites, end)
    <= tolled(real).cell(subset, end)
  claim tolled(real).cell(subset, end) <= scale * real.cell(subset, end) + 2 * toll_rate + 1

  bit = subset.trailing_zeros()
  prove subset == 1 << bit and bit < real.sites.size
  branches.one_site_needs_a_path(real, bit)
  branches.one_site_needs_a_path(tolled(real), bit)
  distance_is_weight(real, real.sites[bit], end)
  capped.one_place_is_free(real.trails, [end, end], end, unreachable)
}
