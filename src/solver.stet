// Prices many hands with the pruned table, in the narrowest cells that hold their costs.
import ./atlas { Atlas, Block, Path, unreachable }
import ./ledger { Crowded }
import ./lineup { Lineup }
import ./networks { Networks }
import ./pricer { Pricer }
import ./pruned { Pruned, are_distances }
import ./roster { Roster }
import ./rows { Cell, cap }
import ./theory/capped { capped_price }
import ./theory/cheapest { price }
import ./theory/needs { Task }
import ./theory/paths
import ./trails { Place }

// Says whether the roster has too many sites for the pruned table, or leaves it too little to
// prune.
pub fn gives_up_on(map: Atlas, roster: Roster) -> Bool {
  proved require roster.is_on(map.trails)

  :few(line) = roster else return true
  match map.blocks {
    1 => is_crowded<1>(map, line)
    2 => is_crowded<2>(map, line)
    else => is_crowded<4>(map, line)
  }
}

fn is_crowded<blocks>(map: Atlas, line: Lineup) -> Bool {
  proved require map.blocks == blocks, line.is_on(map.trails)

  var pruned = Pruned<u16, blocks>.new()
  pruned.fill(map.distances, line, line.size - 1, proof_only(map.trails)) catch Crowded(_) {
    return true
  }

  false
}

pub spec fn are_on(map: Atlas, rosters: [Roster]) -> Bool {
  every roster in rosters { roster.is_on(map.trails) }
}

// The hands that it can't prune go to a plain table, which it keeps, so that later ones can reuse
// the rows.
pub type Solver {
  pub readonly map: read Atlas,
  plain: Pricer?,  // none until a hand needs it, unless the caller gave one
}
  claim if @plain is some(fallback) { fallback.trails() == @map.trails }
  claim every method { @map == old @map }

pub fn Solver.new(map: Atlas, take plain: Pricer? = none) -> Solver {
  proved require if plain is some(fallback) { fallback.trails() == map.trails }
  claim result.map == map

  Solver { map, plain }
}

// Each roster's sites have to be connected, here and below.
pub fn Solver.costs(edit self, rosters: [Roster]) -> List<u16> {
  proved require are_on(@map, rosters)
  claim result.size == rosters.size
  claim every i, roster in rosters { price(@map.trails, roster.listed()) == Int(result[i]) }

  @solve(rosters, :costs).networks.costs
}

pub fn Solver.networks(edit self, rosters: [Roster]) -> Networks {
  proved require are_on(@map, rosters)
  claim result.costs.size == rosters.size
  claim every i, roster in rosters { result.is_cheapest(i, @map.trails, roster.listed()) }

  @solve(rosters, :networks).networks
}

// `extended` has a row for each hand, with its exact cost if each place is added. A cell is
// `unreachable` where that isn't known.
pub data Solved { networks: Networks, extended: List<Block<u16>> }

pub spec fn Solved.extends(self, hand: Int, map: Atlas, sites: [Place]) -> Bool {
  0 <= hand
    and (hand + 1) * map.blocks <= @extended.size
    and every place in 0..map.trails.place_count {
      cost = @extended[hand * map.blocks + place / 64][place % 64]
      cost == unreachable or cost == capped_price(map.trails, sites + [place], unreachable)
    }
}

pub fn Solver.networks_and_extensions(edit self, rosters: [Roster]) -> Solved {
  proved require are_on(@map, rosters)
  claim result.networks.costs.size == rosters.size
  claim every i, roster in rosters {
    result.networks.is_cheapest(i, @map.trails, roster.listed())
      and result.extends(i, @map, roster.listed())
  }

  @solve(rosters, :extensions)
}

type Goal = costs | networks | extensions

// It has all that the goal asks for, for some of the first rosters.
spec fn Solved.answers(self, map: Atlas, rosters: [Roster], goal: Goal) -> Bool {
  count = @networks.costs.size
  count <= rosters.size
    and (goal is not :extensions or @extended.size == count * map.blocks)
    and every i in 0..count {
      sites = rosters[i].listed()
      price(map.trails, sites) == Int(@networks.costs[i])
        and (goal is :costs or @networks.is_cheapest(i, map.trails, sites))
        and (goal is not :extensions or @extends(i, map, sites))
    }
}

fn Solver.solve(edit self, rosters: [Roster], goal: Goal) -> Solved {
  proved require are_on(@map, rosters)
  claim result.networks.costs.size == rosters.size and result.answers(@map, rosters, goal)

  var solved = Solved { networks: Networks.new(), extended: [] }
  match @map.blocks {
    1 => @solve_in_blocks<1>(rosters, goal, edit solved)
    2 => @solve_in_blocks<2>(rosters, goal, edit solved)
    else => @solve_in_blocks<4>(rosters, goal, edit solved)
  }

  if solved.networks.costs.size < rosters.size { panic("a hand's sites are connected") }
  solved
}

fn Solver.solve_in_blocks<blocks>(edit self, rosters: [Roster], goal: Goal, edit solved: Solved) {
  proved require @map.blocks == blocks, are_on(@map, rosters), solved.answers(@map, rosters, goal)
  claim solved.answers(@map, rosters, goal)

  // The cells are wide enough, so it only stops at a hand that can't be connected.
  claim if rosters.get(solved.networks.costs.size) is some(roster) {
    price(@map.trails, roster.listed()) is none
  }

  @solve_while_they_fit<u8, blocks>(@map.narrow_distances, rosters, goal, edit solved)
  @solve_while_they_fit<u16, blocks>(@map.distances, rosters, goal, edit solved)
  proof if rosters.get(solved.networks.costs.size) is some(roster) {
    atlas.price_is_exact(@map, roster.listed())
  }
}

// Goes on from the first roster that isn't solved yet.
fn Solver.solve_while_they_fit<T: Cell, blocks>(
  edit self,
  distances: [Block<T>],
  rosters: [Roster],
  goal: Goal,
  edit solved: Solved,
) {
  proved require @map.blocks == blocks, are_on(@map, rosters), solved.answers(@map, rosters, goal)
  proved require cap<T>() <= unreachable, are_distances<T, blocks>(distances, @map.trails)
  claim solved.answers(@map, rosters, goal)
  claim if rosters.get(solved.networks.costs.size) is some(roster) {
    capped_price(@map.trails, roster.listed(), unreachable) >= cap<T>() - 1
  }

  first = solved.networks.costs.size
  if first == rosters.size { return }

  var pruned = Pruned<T, blocks>.new()
  for i in first..rosters.size {
    invariant pruned.is_tidy() and @map == old @map
    invariant solved.networks.costs.size == i and solved.answers(@map, rosters, goal)

    :few(line) = rosters[i] else {
      @fall_back(rosters, goal, edit solved)
      continue
    }

    bits = if goal is :extensions { line.size } else { line.size - 1 }
    task: ProofOnly<Task> = proof_only(Task { trails: @map.trails, line, bits, cap: cap<T>() })
    pruned.fill(distances, line, bits, proof_only(@map.trails)) catch Crowded(_) {
      pruned = Pruned<T, blocks>.new()
      @fall_back(rosters, goal, edit solved)
      continue
    }

    cost = pruned.cost(Size(line.root()))
    proof needs.root_has_the_price(task)
    proof atlas.price_is_exact(@map, line.listed())
    if cost == T.infinity() { return }
    if goal is :costs {
      solved.networks.add(u16(cost.cost()), [])
    } else {
      pruned.trace(distances, line, edit solved.networks, task)
    }

    if goal is :extensions {
      proof needs.whole_has_every_site(task)
      pruned.add_costs(edit solved.extended)
    }
  }
}

// Solves the next roster with a plain table, which is made when it's first needed.
fn Solver.fall_back(edit self, rosters: [Roster], goal: Goal, edit solved: Solved) {
  proved require are_on(@map, rosters), solved.answers(@map, rosters, goal)
  claim @plain is not none
  claim solved.answers(@map, rosters, goal)
    and solved.networks.costs.size == old solved.networks.costs.size + 1

  roster = rosters[solved.networks.costs.size]
  if @plain is none {
    // Large hands gain from sharing rows, and others more from a table that stays in the cache.
    has_large = rosters.any(other => other is :many(_))
    @plain = Pricer.new(@map.trails, if has_large { :usual } else { :in_cache })
  }

  if edit @plain is some(fallback) {
    solve_plainly(edit fallback, roster, goal, edit solved.networks)
  }

  if goal is :extensions { solved.extended.grow_by(@map.blocks, [unreachable; 64]) }
}

fn solve_plainly(edit plain: Pricer, roster: Roster, goal: Goal, edit found: Networks) {
  spec hand = old found.costs.size
  proved require roster.is_on(plain.trails())
  claim plain.trails() == (old plain).trails() and found.follow(old found)
  claim price(plain.trails(), roster.listed()) == Int(found.costs[hand])
  claim goal is :costs or found.is_cheapest(hand, plain.trails(), roster.listed())

  if goal is :costs { return found.add(plain.roster_cost(roster), []) }

  traced = plain.network(roster.places()) catch _ { panic("a roster has few enough sites") }
  network = traced else panic("its sites are connected")
  steps = network.segments.map(segment => Path { from: u8(segment.from), to: u8(segment.to) })
  proof if network.cost <= unreachable {
    paths.stand_for_segments(plain.trails(), network, steps, roster.listed())
  }

  found.add(u16(network.cost), steps)
}
