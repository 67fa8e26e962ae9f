// The table that both solvers aim at, in which each cell is the true price of a subset of the sites
// and one more place. Here is the proof that the Dreyfus-Wagner step fills it.
import ../trails { Place, Segment, Trails }
import ./bitsets { has_several, holds, max_bits, members, splits }
import ./capped { capped_price }
import ./cheapest { cheapest_route, lies_on, total }
import ./pieces { joins }

pub spec data Ideal { trails: Trails, sites: List<Place>, cap: u64 }

pub spec fn Ideal.branch(self, subset: Size, end: Place) -> [Place] {
  members(@sites, subset) + [end]
}

pub spec fn Ideal.cell(self, subset: Size, end: Place) -> Int {
  opaque

  claim 0 <= result <= @cap

  capped_price(@trails, @branch(subset, end), @cap)
}

pub spec fn Ideal.distance(self, from: Place, to: Place) -> Int {
  capped.distance(@trails, from, to, @cap)
}

pub proof fn cell_is_a_price(ideal: Ideal, subset: Size, end: Place) {
  claim ideal.cell(subset, end) == capped_price(ideal.trails, ideal.branch(subset, end), ideal.cap)
}

// A cell depends only on which sites its subset has.
pub proof fn cell_is_of(ideal: Ideal, subset: Size, end: Place, sites: [Place]) {
  require cheapest.same_sites(ideal.branch(subset, end), sites)

  claim ideal.cell(subset, end) == capped_price(ideal.trails, sites, ideal.cap)

  capped.grows(ideal.trails, sites, ideal.branch(subset, end), ideal.cap)
  capped.grows(ideal.trails, ideal.branch(subset, end), sites, ideal.cap)
}

pub proof fn later_sites_change_nothing(ideal: Ideal, longer: [Place]) {
  require ideal.sites.is_prefix_of(longer), longer.size <= max_bits

  claim every subset in 0..1 << ideal.sites.size {
    every end: Place {
      Ideal { ..ideal, sites: longer }.cell(subset, end) == ideal.cell(subset, end)
    }
  } by {
    cell_is_of(Ideal { ..ideal, sites: longer }, subset, end, ideal.branch(subset, end))
  }
}

pub proof fn one_site_needs_a_path(ideal: Ideal, bit: Int) {
  require 0 <= bit < ideal.sites.size <= max_bits

  claim every end: Place {
    ideal.cell(1 << bit, end) == ideal.distance(ideal.sites[bit], end)
  } by {
    bitsets.holds_one_bit(bit)
    cell_is_of(ideal, 1 << bit, end, [ideal.sites[bit], end])
  }
}

pub proof fn parts_can_join(ideal: Ideal, whole: Size, one: Size, other: Size, fork: Place) {
  require ideal.sites.size <= max_bits, splits(whole, one, other)

  claim ideal.cell(whole, fork) <= ideal.cell(one, fork) + ideal.cell(other, fork)

  bitsets.parts_share_the_bits(whole, one, other)
  capped.adds_up(
    ideal.trails,
    ideal.branch(one, fork),
    ideal.branch(other, fork),
    ideal.branch(whole, fork),
    ideal.cap,
  )
}

pub proof fn a_branch_can_walk(ideal: Ideal, subset: Size, fork: Place, end: Place) {
  claim ideal.cell(subset, end) <= ideal.cell(subset, fork) + ideal.distance(fork, end)

  capped.adds_up(
    ideal.trails,
    ideal.branch(subset, fork),
    [fork, end],
    ideal.branch(subset, end),
    ideal.cap,
  )
}

// Two parts of a subset, and the place where they join.
pub spec data Fork { one: Size, other: Size, place: Place }

pub spec fn Ideal.cost_by(self, fork: Fork, end: Place) -> Int {
  @cell(fork.one, fork.place) + @cell(fork.other, fork.place) + @distance(fork.place, end)
}

// This is Dreyfus and Wagner's theorem: a cheapest branch for several sites is a path to a fork,
// and from there a cheapest branch for each of two parts.
pub spec fn Ideal.best_fork(self, subset: Size, end: Place) -> Fork {
  opaque

  require @sites.size <= max_bits, subset < 1 << max_bits, has_several(subset)
  require @cell(subset, end) < @cap

  claim splits(subset, result.one, result.other)
  claim result.place == end or result.place < @trails.place_count
  claim @cost_by(result, end) <= @cell(subset, end)

  proof cell_is_a_price(self, subset, end)
  proof capped.is_paid(@trails, @branch(subset, end), @cap)
  prove @branch(subset, end).has(end)

  @fork_along(cheapest_route(@trails, @branch(subset, end)), subset, end)
}

// Follows the route from its end, until the subset's sites lie in two directions.
spec fn Ideal.fork_along(self, route: [Segment], subset: Size, end: Place) -> Fork {
  opaque

  require @sites.size <= max_bits, subset < 1 << max_bits, has_several(subset)
  require lies_on(@trails, route), @is_joined(route, subset, end)
  decreases route.size

  claim splits(subset, result.one, result.other)
  claim result.place == end or result.place < @trails.place_count
  claim @cost_by(result, end) <= total(route)

  proof capped.one_place_is_free(@trails, [end, end], end, @cap)

  away = members(@sites, subset).first_where(site => site != end) else {
    one = subset & (subset - 1)
    proof bitsets.parts_share_the_bits(subset, one, subset ^ one)
    proof route_bounds_cell(self, [], one, end)
    proof route_bounds_cell(self, [], subset ^ one, end)
    return Fork { one, other: subset ^ one, place: end }
  }

  parts = capped.take_apart(route, end, away)
  proof capped.a_segment_is_a_path(@trails, parts.step, @cap)
  near = bitsets.picked(
    subset,
    @sites.size,
    bit => @sites.get(bit) is some(site) and joins(parts.near, site, end),
  )
  if near == subset { return @fork_along(parts.near, subset, end) }
  if near == 0 {
    proof bitsets.empty_holds_nothing()
    fork = @fork_along(parts.far, subset, parts.next)
    proof capped.no_detour_is_shorter(@trails, fork.place, parts.next, end, @cap)
    return fork
  }

  far = subset ^ near
  proof bitsets.parts_share_the_bits(subset, near, far)
  proof route_bounds_cell(self, parts.near, near, end)
  proof route_bounds_cell(self, parts.far, far, parts.next)
  proof a_branch_can_walk(self, far, parts.next, end)
  Fork { one: near, other: far, place: end }
}

spec fn Ideal.is_joined(self, route: [Segment], subset: Size, end: Place) -> Bool {
  every bit in 0..@sites.size {
    if holds(subset, bit) { joins(route, @sites[bit], end) }
  }
}

proof fn route_bounds_cell(ideal: Ideal, route: [Segment], subset: Size, end: Place) {
  require lies_on(ideal.trails, route), ideal.is_joined(route, subset, end)

  claim ideal.cell(subset, end) <= total(route)

  capped.is_least(ideal.trails, ideal.branch(subset, end), route, ideal.cap)
}
