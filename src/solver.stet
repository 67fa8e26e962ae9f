// Prices many hands with the pruned table, in the narrowest cells that hold their costs.
import ./atlas { Atlas, Block, Path, unreachable }
import ./forest { fits }
import ./game { Game }
import ./ledger { Crowded }
import ./lineup { Lineup }
import ./needs { Task }
import ./networks { Networks }
import ./pricer { Pricer }
import ./pruned { Pruned, are_distances }
import ./rows { Cell, cap }

// Says whether the pruned table can take every hand of this size, even after a segment is lost.
// Other games are priced by the plain table.
pub fn suits(game: Game, size: Size) -> Bool {
  claim if result { fits(game.trails, unreachable - 1) }

  // A hand with more cards than sites is mostly repeats, which the plain table does well.
  if game.trails.place_count > atlas.max_places or size > lineup.max_sites { return false }
  largest_cards = game.cards.map(card => card.sites.size).sorted().last_items(size).sum()
  bound = pricer.cost_bound(game.trails)
  proof forest.fits_wider(game.trails, bound + 1)
  min(largest_cards, game.site_count()) <= lineup.max_sites and bound < unreachable - 1
}

pub spec fn are_on(map: Atlas, lineups: [Lineup]) -> Bool {
  every line in lineups { line.is_on(map.trails) }
}

// Each lineup's sites have to be connected, here and below.
pub fn costs(map: Atlas, lineups: [Lineup]) -> List<u16> {
  proved require are_on(map, lineups)

  solve(map, lineups, :costs).networks.costs
}

pub fn networks(map: Atlas, lineups: [Lineup]) -> Networks {
  proved require are_on(map, lineups)

  solve(map, lineups, :networks).networks
}

// `extended` has a row for each hand, with its exact cost if each place is added. A cell is
// `unreachable` where that isn't known.
pub data Solved { networks: Networks, extended: List<Block<u16>> }

pub fn networks_and_extensions(map: Atlas, lineups: [Lineup]) -> Solved {
  proved require are_on(map, lineups)

  solve(map, lineups, :extensions)
}

type Goal = costs | networks | extensions

fn solve(map: Atlas, lineups: [Lineup], goal: Goal) -> Solved {
  proved require are_on(map, lineups)

  var solved = Solved { networks: Networks.new(), extended: [] }
  match map.blocks {
    1 => solve_in_blocks<1>(map, lineups, goal, edit solved)
    2 => solve_in_blocks<2>(map, lineups, goal, edit solved)
    else => solve_in_blocks<4>(map, lineups, goal, edit solved)
  }

  solved
}

fn solve_in_blocks<blocks>(map: Atlas, lineups: [Lineup], goal: Goal, edit solved: Solved) {
  proved require map.blocks == blocks, are_on(map, lineups)

  solve_while_they_fit<u8, blocks>(map, map.narrow_distances, lineups, goal, edit solved)
  rest = lineups[solved.networks.costs.size..]
  solve_while_they_fit<u16, blocks>(map, map.distances, rest, goal, edit solved)
  if solved.networks.costs.size < lineups.size { panic("a connected hand's cost fits in 16 bits") }
}

fn solve_while_they_fit<T: Cell, blocks>(
  map: Atlas,
  distances: [Block<T>],
  lineups: [Lineup],
  goal: Goal,
  edit solved: Solved,
) {
  proved require map.blocks == blocks, are_on(map, lineups)
  proved require cap<T>() <= unreachable, are_distances<T, blocks>(distances, map.trails)

  if lineups.is_empty() { return }

  edit found = solved.networks
  var pruned = Pruned<T, blocks>.new(), plain: Pricer? = none
  for line in lineups {
    invariant pruned.is_tidy()

    bits = if goal is :extensions { line.size } else { line.size - 1 }
    task: ProofOnly<Task> = proof_only(Task { trails: map.trails, line, bits, cap: cap<T>() })
    pruned.fill(distances, line, bits, proof_only(map.trails)) catch Crowded(_) {
      pruned = Pruned<T, blocks>.new()
      if plain is none { plain = Pricer.new(map.trails, shared_bytes: 1 << 20) }
      if edit plain is some(fallback) { solve_plainly(edit fallback, line, goal, edit found) }
      if goal is :extensions { solved.extended.grow_by(blocks, [unreachable; 64]) }

      continue
    }

    cost = pruned.cost(Size(line.root()))
    proof needs.root_has_the_price(task)
    if cost == T.infinity() { return }
    if goal is :costs {
      found.add(u16(cost.cost()), [])
    } else {
      pruned.trace(distances, line, edit found, task)
    }

    if goal is :extensions { pruned.add_costs(edit solved.extended) }
  }
}

fn solve_plainly(edit plain: Pricer, line: Lineup, goal: Goal, edit found: Networks) {
  {
    if goal is :costs {
      return found.add(u16(plain.cost(line.places()) else panic("its sites are connected")), [])
    }

    network = plain.network(line.places()) else panic("its sites are connected")
    paths = network.segments.map(segment => Path { from: u8(segment.from), to: u8(segment.to) })
    found.add(u16(network.cost), paths)
  } catch _ {
    panic("a lineup has few enough sites")
  }
}
