// Prices many hands with the pruned table, in the narrowest cells that hold their costs.
import ./atlas { Atlas, Block, Path }
import ./game { Game }
import ./lineup { Lineup }
import ./pricer { Pricer }
import ./pruned { Pruned }
import ./rows { Cell }

// Says whether the pruned table can take every hand of this size, even after a segment is lost.
// Other games are priced by the plain table.
pub fn suits(game: Game, size: Size) -> Bool {
  // A hand with more cards than sites is mostly repeats, which the plain table does well.
  if game.trails.place_count > atlas.max_places or size > lineup.max_sites { return false }
  largest_cards = game.cards.map(card => card.sites.size).sorted().last_items(size).sum()
  deck_sites = Set.of(game.cards.flat_map(card => copy card.sites)).size
  min(largest_cards, deck_sites) <= lineup.max_sites
    and pricer.cost_bound(game.trails) < atlas.unreachable - 1
}

// A cheapest network for each of a list of hands, as paths that meet at their ends.
pub type Networks { pub readonly costs: List<u16>, pub readonly paths: List<Path>, ends: List<u32> }

pub fn Networks.new() -> Networks { Networks { costs: [], paths: [], ends: [0] } }

pub inline fn Networks.paths_of(self, hand: Size) -> [Path] {
  @paths[Size(@ends[hand])..Size(@ends[hand + 1])]
}

// Each lineup's sites have to be connected, here and below.
pub fn costs(map: Atlas, lineups: [Lineup]) -> List<u16> { solve(map, lineups, :costs).costs }

pub fn networks(map: Atlas, lineups: [Lineup]) -> Networks { solve(map, lineups, :networks) }

type Goal = costs | networks

fn solve(map: Atlas, lineups: [Lineup], goal: Goal) -> Networks {
  var found = Networks.new()
  match map.blocks {
    1 => solve_in_blocks<1>(map, lineups, goal, edit found)
    2 => solve_in_blocks<2>(map, lineups, goal, edit found)
    else => solve_in_blocks<4>(map, lineups, goal, edit found)
  }

  found
}

fn solve_in_blocks<blocks>(map: Atlas, lineups: [Lineup], goal: Goal, edit found: Networks) {
  solve_while_they_fit<u8, blocks>(map, map.narrow_distances, lineups, goal, edit found)
  rest = lineups[found.costs.size..]
  solve_while_they_fit<u16, blocks>(map, map.distances, rest, goal, edit found)
  if found.costs.size < lineups.size { panic("a connected hand's cost fits in 16 bits") }
}

fn solve_while_they_fit<T: Cell, blocks>(
  map: Atlas,
  distances: [Block<T>],
  lineups: [Lineup],
  goal: Goal,
  edit found: Networks,
) {
  if lineups.is_empty() { return }

  var pruned = Pruned<T, blocks>.new(), plain: Pricer? = none
  for line in lineups {
    pruned.fill(distances, line, line.size - 1) catch _ {
      pruned = Pruned<T, blocks>.new()
      if plain is none { plain = Pricer.new(map.trails, shared_bytes: 1 << 20) }
      if edit plain is some(fallback) { solve_plainly(edit fallback, line, edit found) }
      continue
    }

    cost = pruned.cost(Size(line.root()))
    if cost == T.infinity() { return }
    found.costs.push(u16(cost.cost()))
    if goal is :costs { continue }
    pruned.trace(distances, line, edit found.paths)
    found.ends.push(u32(found.paths.size))
  }
}

fn solve_plainly(edit plain: Pricer, line: Lineup, edit found: Networks) {
  traced = plain.network(line.places()) catch _ { panic("a lineup has few enough sites") }
  network = traced else panic("a lineup's sites are connected")
  found.costs.push(u16(network.cost))
  for segment in network.segments {
    found.paths.push(Path { from: u8(segment.from), to: u8(segment.to) })
  }

  found.ends.push(u32(found.paths.size))
}
