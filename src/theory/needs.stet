// The three rules of pruned.stet drop no cell that a hand's price needs. A cell is needed if it's a
// branch of a cheapest network on the second map of tolls.stet, and rule 3 doesn't reshape it.
import ../atlas { max_places, unreachable }
import ../lineup { Lineup }
import ../trails { Place, Segment, Trails }
import ./bitsets { has_several, holds, members, splits }
import ./branches { Fork, Ideal }
import ./capped { capped_price }
import ./chain
import ./cheapest { cheapest_route, total }
import ./pieces { joins }
import ./tolls { scale, tolled }

// A table to fill for a lineup's first `bits` sites, in cells whose infinity is `cap`.
pub spec data Task { trails: Trails, line: Lineup, bits: Size, cap: u64 }

pub spec fn Task.is_valid(self) -> Bool {
  @line.is_on(@trails)
    and @trails.place_count <= max_places
    and @line.size - 1 <= @bits <= @line.size
    and 1 < @cap <= unreachable
}

pub spec fn Task.real(self) -> Ideal {
  Ideal { trails: @trails, sites: @line.listed(), cap: unreachable }
}

pub spec fn Task.whole(self) -> Size { (1 << min(@bits, lineup.max_lineup_size)) - 1 }

// The price of the lineup's sites.
pub spec fn Task.price(self) -> Int { capped_price(@trails, @line.listed(), unreachable) }

pub proof fn root_has_the_price(task: Task) {
  require task.is_valid()

  claim task.real().cell(task.whole(), task.line.sites[task.line.size - 1]) == task.price()

  bitsets.full_holds_every_bit(task.bits)
  branches.cell_is_of(
    task.real(),
    task.whole(),
    task.line.sites[task.line.size - 1],
    task.line.listed(),
  )
}

pub proof fn whole_has_every_site(task: Task) {
  require task.is_valid(), task.bits == task.line.size

  claim every end: Place {
    task.real().cell(task.whole(), end)
      == capped_price(task.trails, task.line.listed() + [end], unreachable)
  } by {
    bitsets.full_holds_every_bit(task.bits)
    branches.cell_is_of(task.real(), task.whole(), end, task.line.listed() + [end])
  }
}

// If the root has no bit, the table only answers for the root's place.
pub spec fn Task.is_asked(self, end: Place) -> Bool {
  @is_valid()
    and end < @trails.place_count
    and (@bits == @line.size or end == @line.sites[@line.size - 1])
}

// The table has to know the whole's price at this place.
pub spec fn Task.is_target(self, end: Place) -> Bool {
  @is_asked(end) and @real().cell(@whole(), end) + 1 < @cap
}

pub spec fn Task.needs(self, subset: Size, place: Place) -> Bool {
  opaque

  claim if result {
    @is_valid() and 0 < subset <= @whole() and place < @trails.place_count
  }

  any end: Place {
    is_tight(self, end, subset, place) and not is_reshaped(self, subset, place)
  }
}

pub spec fn Task.toll(self, place: Place) -> Int { tolls.toll(@line.listed(), place) }

pub spec fn Task.ceiling(self, subset: Size) -> Int { min(chain.ceiling(@line, subset), @cap - 1) }

// The place is that of a site which the subset lacks, among the first `count`.
pub spec fn Task.is_outside(self, subset: Size, place: Place, count: Int) -> Bool {
  any bit in 0..min(count, lineup.max_lineup_size) {
    @line.sites[bit] == place and not holds(subset, bit)
  }
}

pub proof fn target_is_needed(task: Task, end: Place) {
  require task.is_target(end)

  claim task.needs(task.whole(), end)

  bitsets.full_holds_every_bit(task.bits)
  capped.one_place_is_free(
    tolled(task.real()).trails,
    rest(task, end, task.whole(), end),
    end,
    u64.max_value(),
  )
}

// Rules 1 and 2 keep a needed cell.
pub proof fn cells_are_kept(task: Task, subset: Size) {
  claim every place: Place {
    if task.needs(subset, place) {
      cost = task.real().cell(subset, place)
      cost + task.toll(place) <= task.ceiling(subset) and every site: Place {
        if task.is_outside(subset, site, task.line.size) { cost <= task.real().cell(subset, site) }
      }
    }
  } by {
    cell_is_kept(task, subset, place)
  }
}

proof fn cell_is_kept(task: Task, subset: Size, place: Place) {
  spec cost = task.real().cell(subset, place)

  require task.needs(subset, place)

  claim cost + task.toll(place) <= task.ceiling(subset)
  claim every site: Place {
    if task.is_outside(subset, site, task.line.size) { cost <= task.real().cell(subset, site) }
  }

  end = target_of(task, subset, place)
  stays_under_ceiling(task, end, subset, place)
  prove every site: Place {
    if task.is_outside(subset, site, task.line.size) { cost <= task.real().cell(subset, site) }
  } by {
    no_site_is_nearer(task, end, subset, place, site)
    tolls.pays_in_full(task.real(), subset, place)
    if task.real().cell(subset, site) < unreachable { tolls.adds_little(task.real(), subset, site) }
  }
}

// A needed cell comes from two needed cells, at a fork that rules 2 and 3 allow.
pub spec fn Task.source(self, subset: Size, place: Place) -> Fork {
  opaque

  require @needs(subset, place), has_several(subset)

  claim splits(subset, result.one, result.other)
  claim @needs(result.one, result.place) and @needs(result.other, result.place)
  claim @real().cost_by(result, place) <= @real().cell(subset, place)
  claim not @is_outside(subset, result.place, @bits)
  claim @real().cell(result.one, result.place)
      + @real().cell(result.other, result.place)
      + @toll(result.place)
    <= @ceiling(subset)

  end = target_of(self, subset, place)
  proof is_finite(self, end, subset, place)
  second = tolled(@real())
  best = second.best_fork(subset, place)
  at = best.place
  proof {
    tolls.distance_is_weight(@real(), at, place)
    branches.parts_can_join(second, subset, best.one, best.other, at)
    branches.a_branch_can_walk(second, subset, at, place)
    walk_stays_tight(self, end, subset, place, at)
    if @is_outside(subset, at, @bits) { no_site_is_nearer(self, end, subset, place, at) }
    bitsets.parts_share_the_bits(subset, best.one, best.other)
  }

  fork = if @is_outside(best.one, at, @bits) {
    reshaped(self, subset, Fork { one: best.other, other: best.one, place: at })
  } else {
    reshaped(self, subset, best)
  }

  proof {
    capped.one_place_is_free(@trails, [at, at], at, unreachable)
    bitsets.parts_share_the_bits(subset, fork.one, fork.other)
    part_stays_tight(self, end, subset, fork.one, fork.other, at)
    part_stays_tight(self, end, subset, fork.other, fork.one, at)
    unfold @needs(fork.one, at)
    unfold @needs(fork.other, at)
    is_finite(self, end, subset, at)
    stays_under_ceiling(self, end, subset, at)
    stays_under_ceiling(self, end, subset, place)
    tolls.pays_in_full(@real(), fork.one, at)
    tolls.pays_in_full(@real(), fork.other, at)
    tolls.adds_little(@real(), subset, at)
    tolls.adds_little(@real(), subset, place)
  }

  fork
}

// What a network has to connect, apart from a subset's branch that joins it at the place.
spec fn rest(task: Task, end: Place, subset: Size, place: Place) -> [Place] {
  bitsets.outsiders(task.line.listed(), subset) + [place, end]
}

spec fn tolled_price(task: Task, sites: [Place]) -> Int {
  require task.is_valid()

  capped_price(tolled(task.real()).trails, sites, u64.max_value())
}

// On the second map, the branch and the rest together make a cheapest network.
spec fn is_tight(task: Task, end: Place, subset: Size, place: Place) -> Bool {
  task.is_target(end)
    and 0 < subset <= task.whole()
    and place < task.trails.place_count
    and tolled(task.real()).cell(subset, place) + tolled_price(task, rest(task, end, subset, place))
      <= tolled(task.real()).cell(task.whole(), end)
}

// The branch forks right where it ends, at a site that it should have been joined to first.
spec fn is_reshaped(task: Task, subset: Size, place: Place) -> Bool {
  task.is_valid()
    and subset <= task.whole()
    and has_several(subset)
    and task.is_outside(subset, place, task.bits)
    and tolled(task.real()).cell(subset, place) < u64.max_value()
    and tolled(task.real()).best_fork(subset, place).place == place
}

spec fn target_of(task: Task, subset: Size, place: Place) -> Place {
  opaque

  require task.needs(subset, place)

  claim is_tight(task, result, subset, place) and not is_reshaped(task, subset, place)

  proof unfold task.needs(subset, place)

  for end in 0..task.trails.place_count {
    if is_tight(task, end, subset, place) { return end }
  }

  never
}

proof fn is_finite(task: Task, end: Place, subset: Size, place: Place) {
  require is_tight(task, end, subset, place)

  claim tolled(task.real()).cell(task.whole(), end) < scale * (task.cap - 1)

  tolls.adds_little(task.real(), task.whole(), end)
}

// Any network that has the rest and the subset's sites can stand in for the whole.
proof fn covers_the_whole(task: Task, end: Place, subset: Size, place: Place, sites: [Place]) {
  require task.is_target(end), every site in rest(task, end, subset, place) { sites.has(site) }
  require every site in members(task.line.listed(), subset) { sites.has(site) }

  claim tolled(task.real()).cell(task.whole(), end) <= tolled_price(task, sites)

  second = tolled(task.real())
  capped.grows(second.trails, second.branch(task.whole(), end), sites, second.cap)
}

// This is rule 1.
proof fn no_site_is_nearer(task: Task, end: Place, subset: Size, place: Place, site: Place) {
  require is_tight(task, end, subset, place), task.is_outside(subset, site, task.line.size)

  claim tolled(task.real()).cell(subset, place) <= tolled(task.real()).cell(subset, site)
  claim tolled(task.real()).cell(subset, place) < u64.max_value()

  is_finite(task, end, subset, place)
  second = tolled(task.real())
  (branch, others) = (second.branch(subset, site), rest(task, end, subset, place))
  capped.adds_up(second.trails, branch, others, branch + others, second.cap)
  covers_the_whole(task, end, subset, place, branch + others)
}

// This is rule 2.
proof fn stays_under_ceiling(task: Task, end: Place, subset: Size, place: Place) {
  require is_tight(task, end, subset, place)

  claim task.real().cell(subset, place) + task.toll(place) <= task.ceiling(subset)
  claim tolled(task.real()).cell(subset, place) < scale * (task.cap - 1)
  claim chain.ceiling(task.line, subset) >= unreachable
    or tolled(task.real()).cell(subset, place)
      <= scale * chain.ceiling(task.line, subset) + lineup.max_lineup_size

  is_finite(task, end, subset, place)
  tolls.pays_in_full(task.real(), subset, place)
  if chain.ceiling(task.line, subset) < unreachable {
    second = tolled(task.real())
    others = rest(task, end, subset, place)
    links = chain.paid_links(task.line, subset, task.line.size)
    chain.pays_for_paths(task.trails, task.line, subset)
    capped.is_paid(second.trails, others, second.cap)
    route = cheapest_route(second.trails, others) + paths_of(task, links)
    pieces.larger_route_joins_more(cheapest_route(second.trails, others), route)
    pieces.ends_are_joined(route)
    prove others.has(end)
    prove every bit in 0..task.line.size { joins(route, task.line.sites[bit], end) } by {
      chain.ties_every_site(
        task.trails,
        task.line,
        subset,
        at => task.line.sites.get(at) is some(site) and joins(route, site, end),
        bit,
      )
    }

    capped.is_least(second.trails, second.branch(task.whole(), end), route, second.cap)
  }
}

// The second map's segments for some of a lineup's links.
spec fn paths_of(task: Task, links: [Int]) -> [Segment] {
  opaque

  require task.is_valid(), every at in links { 0 <= at < task.line.size - 1 }

  claim cheapest.lies_on(tolled(task.real()).trails, result)
  claim total(result) <= scale * links.sum(at => task.line.link(at)) + links.size
  claim every at in links { result.has(path_of(task, at)) }

  last = links.last() else return []
  paths_of(task, links[..links.size - 1]) + [path_of(task, last)]
}

spec fn path_of(task: Task, at: Int) -> Segment {
  require task.is_valid(), 0 <= at < task.line.size - 1

  tolls.path(
    task.real(),
    task.line.sites[chain.parent(task.trails, task.line, at)],
    task.line.sites[at],
  )
}

// A tight branch is still tight without its first path.
proof fn walk_stays_tight(task: Task, end: Place, subset: Size, place: Place, fork: Place) {
  spec second = tolled(task.real())

  require is_tight(task, end, subset, place), fork < task.trails.place_count
  require second.cell(subset, fork) + second.distance(fork, place) <= second.cell(subset, place)

  claim is_tight(task, end, subset, fork)

  capped.adds_up(
    tolled(task.real()).trails,
    [fork, place],
    rest(task, end, subset, place),
    rest(task, end, subset, fork),
    u64.max_value(),
  )
}

// And so is each of its parts.
proof fn part_stays_tight(
  task: Task,
  end: Place,
  subset: Size,
  part: Size,
  other: Size,
  fork: Place,
) {
  require is_tight(task, end, subset, fork),
    is_cheapest_split(task, subset, Fork { one: part, other, place: fork })

  claim is_tight(task, end, part, fork)

  second = tolled(task.real())
  bitsets.parts_share_the_bits(subset, part, other)
  capped.adds_up(
    second.trails,
    second.branch(other, fork),
    rest(task, end, subset, fork),
    rest(task, end, part, fork),
    second.cap,
  )
}

spec fn is_cheapest_split(task: Task, subset: Size, fork: Fork) -> Bool {
  task.is_valid()
    and splits(subset, fork.one, fork.other)
    and tolled(task.real()).cell(fork.one, fork.place)
        + tolled(task.real()).cell(fork.other, fork.place)
      <= tolled(task.real()).cell(subset, fork.place)
}

// This is rule 3. If the fork is at a site, the first part has that site, and it takes over
// branches from the other part until that one no longer forks there.
spec fn reshaped(task: Task, subset: Size, fork: Fork) -> Fork {
  opaque

  require is_cheapest_split(task, subset, fork), subset <= task.whole()
  require not task.is_outside(fork.one, fork.place, task.bits)
  decreases fork.other

  claim result.place == fork.place and is_cheapest_split(task, subset, result)
  claim not is_reshaped(task, result.one, fork.place)
    and not is_reshaped(task, result.other, fork.place)

  if not is_reshaped(task, fork.other, fork.place) { return fork }

  inner = tolled(task.real()).best_fork(fork.other, fork.place)
  one = fork.one | inner.one
  proof {
    prove splits(one, fork.one, inner.one) and splits(subset, one, inner.other)
    bitsets.parts_share_the_bits(one, fork.one, inner.one)
    bitsets.parts_share_the_bits(fork.other, inner.one, inner.other)
    branches.parts_can_join(tolled(task.real()), one, fork.one, inner.one, fork.place)
  }

  reshaped(task, subset, Fork { one, other: inner.other, place: fork.place })
}
