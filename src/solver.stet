// Prices many hands with the pruned table, in the narrowest cells that hold their costs.
import ./atlas { Atlas, Block, Path, unreachable }
import ./game { Game }
import ./ledger { Crowded }
import ./lineup { Lineup }
import ./networks { Networks }
import ./pricer { Pricer }
import ./pruned { Pruned, are_distances }
import ./rows { Cell, cap }
import ./theory/capped { capped_price }
import ./theory/cheapest { price }
import ./theory/forest { fits }
import ./theory/needs { Task }
import ./theory/paths
import ./trails { Place }

// Says whether the pruned table can take every hand of this size, even after a segment is lost.
// Other games are priced by the plain table.
pub fn suits(game: Game, size: Size) -> Bool {
  claim if result { fits(game.trails, unreachable - 1) }

  // A hand with more cards than sites is mostly repeats, which the plain table does well.
  if game.trails.place_count > atlas.max_places or size > lineup.max_sites { return false }
  largest_cards = game.cards.map(card => card.sites.size).sorted().last_items(size).sum()
  bound = pricer.cost_bound(game.trails)
  min(largest_cards, game.site_count()) <= lineup.max_sites and bound < unreachable - 1
}

// Says whether the lineup leaves so little to prune that it needs the plain table.
pub fn gives_up_on(map: Atlas, line: Lineup) -> Bool {
  proved require line.is_on(map.trails)

  match map.blocks {
    1 => is_crowded<1>(map, line)
    2 => is_crowded<2>(map, line)
    else => is_crowded<4>(map, line)
  }
}

fn is_crowded<blocks>(map: Atlas, line: Lineup) -> Bool {
  proved require map.blocks == blocks, line.is_on(map.trails)

  var pruned = Pruned<u16, blocks>.new()
  pruned.fill(map.distances, line, line.size - 1, proof_only(map.trails)) catch Crowded(_) {
    return true
  }

  false
}

pub spec fn are_on(map: Atlas, lineups: [Lineup]) -> Bool {
  every line in lineups { line.is_on(map.trails) }
}

// Each lineup's sites have to be connected, here and below.
pub fn costs(map: Atlas, lineups: [Lineup]) -> List<u16> {
  proved require are_on(map, lineups)
  claim result.size == lineups.size
  claim every i, line in lineups { price(map.trails, line.listed()) == Int(result[i]) }

  solve(map, lineups, :costs).networks.costs
}

// Returns what `costs` does, from a plain table that the caller keeps.
pub fn plain_costs(edit plain: Pricer, lineups: [Lineup]) -> List<u16> {
  claim plain.trails() == (old plain).trails() and result.size == lineups.size
  claim every i, line in lineups { price(plain.trails(), line.listed()) == Int(result[i]) }

  var found = List<u16>()
  for line in lineups { found.push(plain_cost(edit plain, line)) }
  found
}

fn plain_cost(edit plain: Pricer, line: Lineup) -> u16 {
  claim plain.trails() == (old plain).trails()
  claim price(plain.trails(), line.listed()) == Int(result)

  cost = plain.cost(line.places()) catch _ { panic("a lineup has few enough sites") }
  u16(cost else panic("its sites are connected"))
}

pub fn networks(map: Atlas, lineups: [Lineup]) -> Networks {
  proved require are_on(map, lineups)
  claim result.costs.size == lineups.size
  claim every i, line in lineups { result.is_cheapest(i, map.trails, line.listed()) }

  solve(map, lineups, :networks).networks
}

// `extended` has a row for each hand, with its exact cost if each place is added. A cell is
// `unreachable` where that isn't known.
pub data Solved { networks: Networks, extended: List<Block<u16>> }

pub spec fn Solved.extends(self, hand: Int, map: Atlas, sites: [Place]) -> Bool {
  0 <= hand
    and (hand + 1) * map.blocks <= @extended.size
    and every place in 0..map.trails.place_count {
      cost = @extended[hand * map.blocks + place / 64][place % 64]
      cost == unreachable or cost == capped_price(map.trails, sites + [place], unreachable)
    }
}

pub fn networks_and_extensions(map: Atlas, lineups: [Lineup]) -> Solved {
  proved require are_on(map, lineups)
  claim result.networks.costs.size == lineups.size
  claim every i, line in lineups {
    result.networks.is_cheapest(i, map.trails, line.listed())
      and result.extends(i, map, line.listed())
  }

  solve(map, lineups, :extensions)
}

type Goal = costs | networks | extensions

// It has all that the goal asks for, for some of the first lineups.
spec fn Solved.answers(self, map: Atlas, lineups: [Lineup], goal: Goal) -> Bool {
  count = @networks.costs.size
  count <= lineups.size
    and (goal is not :extensions or @extended.size == count * map.blocks)
    and every i in 0..count {
      sites = lineups[i].listed()
      price(map.trails, sites) == Int(@networks.costs[i])
        and (goal is :costs or @networks.is_cheapest(i, map.trails, sites))
        and (goal is not :extensions or @extends(i, map, sites))
    }
}

fn solve(map: Atlas, lineups: [Lineup], goal: Goal) -> Solved {
  proved require are_on(map, lineups)
  claim result.networks.costs.size == lineups.size and result.answers(map, lineups, goal)

  var solved = Solved { networks: Networks.new(), extended: [] }
  match map.blocks {
    1 => solve_in_blocks<1>(map, lineups, goal, edit solved)
    2 => solve_in_blocks<2>(map, lineups, goal, edit solved)
    else => solve_in_blocks<4>(map, lineups, goal, edit solved)
  }

  if solved.networks.costs.size < lineups.size { panic("a hand's sites are connected") }
  solved
}

fn solve_in_blocks<blocks>(map: Atlas, lineups: [Lineup], goal: Goal, edit solved: Solved) {
  proved require map.blocks == blocks, are_on(map, lineups), solved.answers(map, lineups, goal)
  claim solved.answers(map, lineups, goal)

  // The cells are wide enough, so it only stops at a hand that can't be connected.
  claim if lineups.get(solved.networks.costs.size) is some(line) {
    price(map.trails, line.listed()) is none
  }

  solve_while_they_fit<u8, blocks>(map, map.narrow_distances, lineups, goal, edit solved)
  solve_while_they_fit<u16, blocks>(map, map.distances, lineups, goal, edit solved)
  proof if lineups.get(solved.networks.costs.size) is some(line) {
    atlas.price_is_exact(map, line.listed())
  }
}

// Goes on from the first lineup that isn't solved yet.
fn solve_while_they_fit<T: Cell, blocks>(
  map: Atlas,
  distances: [Block<T>],
  lineups: [Lineup],
  goal: Goal,
  edit solved: Solved,
) {
  proved require map.blocks == blocks, are_on(map, lineups), solved.answers(map, lineups, goal)
  proved require cap<T>() <= unreachable, are_distances<T, blocks>(distances, map.trails)
  claim solved.answers(map, lineups, goal)
  claim if lineups.get(solved.networks.costs.size) is some(line) {
    capped_price(map.trails, line.listed(), unreachable) >= cap<T>() - 1
  }

  first = solved.networks.costs.size
  if first == lineups.size { return }

  edit found = solved.networks
  var pruned = Pruned<T, blocks>.new(), plain: Pricer? = none
  for i in first..lineups.size {
    invariant pruned.is_tidy() and (if plain is some(fallback) { fallback.trails() == map.trails })
    invariant found.costs.size == i and solved.answers(map, lineups, goal)

    line = lineups[i]
    bits = if goal is :extensions { line.size } else { line.size - 1 }
    task: ProofOnly<Task> = proof_only(Task { trails: map.trails, line, bits, cap: cap<T>() })
    pruned.fill(distances, line, bits, proof_only(map.trails)) catch Crowded(_) {
      pruned = Pruned<T, blocks>.new()
      if plain is none { plain = Pricer.new(map.trails, shared_bytes: 1 << 20) }
      if edit plain is some(fallback) { solve_plainly(edit fallback, line, goal, edit found) }
      if goal is :extensions { solved.extended.grow_by(blocks, [unreachable; 64]) }

      continue
    }

    cost = pruned.cost(Size(line.root()))
    proof needs.root_has_the_price(task)
    proof atlas.price_is_exact(map, line.listed())
    if cost == T.infinity() { return }
    if goal is :costs {
      found.add(u16(cost.cost()), [])
    } else {
      pruned.trace(distances, line, edit found, task)
    }

    if goal is :extensions {
      proof needs.whole_has_every_site(task)
      pruned.add_costs(edit solved.extended)
    }
  }
}

fn solve_plainly(edit plain: Pricer, line: Lineup, goal: Goal, edit found: Networks) {
  spec hand = old found.costs.size
  proved require line.is_on(plain.trails())
  claim plain.trails() == (old plain).trails() and found.follow(old found)
  claim price(plain.trails(), line.listed()) == Int(found.costs[hand])
  claim goal is :costs or found.is_cheapest(hand, plain.trails(), line.listed())

  if goal is :costs { return found.add(plain_cost(edit plain, line), []) }

  traced = plain.network(line.places()) catch _ { panic("a lineup has few enough sites") }
  network = traced else panic("its sites are connected")
  steps = network.segments.map(segment => Path { from: u8(segment.from), to: u8(segment.to) })
  proof if network.cost <= unreachable {
    paths.stand_for_segments(plain.trails(), network, steps, line.listed())
  }

  found.add(u16(network.cost), steps)
}
