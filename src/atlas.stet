// The cheapest path between each two places of a board, laid out for vector loops.
import ./theory/capped
import ./theory/cheapest
import ./theory/floyd { direct, through }
import ./theory/forest { fits }
import ./theory/pieces { connects, joins }
import ./trails { Cost, Place, Trails }

part proofs/atlas

// A place's number has to fit in a byte.
pub const max_places = 256

// The distance between places that no path joins. Every network on the map has to cost less.
pub const unreachable = u16.max_value()

// A row has a cell for each place, in blocks of 64. A table is a flat list of rows, and the
// distances have a row for every cell, even the spare ones.
pub type Block<T> = [T; 64]

pub type Blocks = Int where 1 <= it <= 4

// A cheapest path, known by its ends.
pub data Path { from: u8, to: u8 }

pub type Atlas {
  pub readonly trails: Trails,
  pub readonly blocks: Blocks,  // in a row: 1, 2 or 4
  pub readonly distances: List<Block<u16>>,
  pub readonly narrow_distances: List<Block<u8>>,  // These stop at 255.
  flat_distances: List<u16>,  // the same again, which is quicker to read a cell at a time
  first_steps: List<u16>,
}
  // No price is mistaken for `unreachable`.
  claim fits(@trails, unreachable - 1)
  claim @blocks != 3 and @trails.place_count <= 64 * @blocks

  // All three forms of the distances are those of the cheapest paths.
  claim is_table_of(
    @distances,
    @blocks,
    @trails.place_count,
    (from, to) => shortest(@trails, from, to),
  )
  claim @narrow_distances.size == @distances.size and every i, block in @distances {
    every k in 0..64 { @narrow_distances[i][k] == min(block[k], 255) }
  }
  claim @flat_distances.size == @trails.place_count * @blocks * 64
  claim is_flat(@flat_distances, @distances)

  // A first step stays on a cheapest path.
  claim @first_steps.size == @flat_distances.size
  claim every from in 0..@trails.place_count {
    every to in 0..@blocks * 64 {
      leads_on(
        @trails,
        from,
        to,
        @first_steps[from * @blocks * 64 + to],
        shortest(@trails, from, to),
      )
    }
  }

// The cost of the cheapest path, or `unreachable`.
pub spec fn shortest(trails: Trails, from: Place, to: Place) -> Int {
  capped.distance(trails, from, to, unreachable)
}

// On an atlas's map, a price stops short of the cap unless it's impossible.
pub proof fn price_is_exact(map: Atlas, sites: [Place]) {
  spec cost = capped.capped_price(map.trails, sites, unreachable)
  claim if cheapest.price(map.trails, sites) is some(exact) {
    cost == exact and cost < unreachable - 1
  } else {
    cost == unreachable
  }

  forest.price_fits(map.trails, sites, unreachable - 1)
}

pub spec fn is_table_of(
  rows: [Block<u16>],
  blocks: Blocks,
  places: Size,
  cost: fn(Place, Place) -> Int,
) -> Bool {
  rows.size == 64 * blocks * blocks and every from in 0..64 * blocks {
    every to in 0..64 * blocks {
      rows[from * blocks + to / 64][to % 64]
        == if from < places { cost(from, to) } else { unreachable }
    }
  }
}

spec fn is_flat(cells: [u16], rows: [Block<u16>]) -> Bool {
  cells.size <= rows.size * 64 and every i in 0..cells.size { cells[i] == rows[i / 64][i % 64] }
}

// A way that goes by this step costs no more than `cost`.
spec fn leads_on(trails: Trails, from: Place, to: Place, step: Place, cost: Int) -> Bool {
  from == to
    or cost == unreachable
    or shortest(trails, from, step) + shortest(trails, step, to) <= cost
}

pub fn Atlas.new(take trails: Trails) -> Atlas {
  require trails.place_count <= max_places
  proved require fits(trails, unreachable - 1)
  claim result.trails == trails

  places = trails.place_count
  blocks: Blocks = if places <= 64 { 1 } else if places <= 128 { 2 } else { 4 }
  var distances = List.filled(64 * blocks * blocks, [unreachable; 64])
  var first_steps = List.filled(places * blocks, [u16(0); 64])
  for place in 0..places { distances[place * blocks + place / 64][place % 64] = 0 }

  for at, segment in trails.segments {
    invariant is_table_of(
      distances,
      blocks,
      places,
      (from, to) => direct(trails.segments[..at], from, to, unreachable),
    )
    invariant steps_lead_on(trails, first_steps, distances, blocks)

    proof capped.a_segment_is_a_path(trails, segment, unreachable)
    add_step(
      edit distances,
      edit first_steps,
      blocks,
      segment.from,
      segment.to,
      segment.cost,
      proof_only(trails),
    )
    add_step(
      edit distances,
      edit first_steps,
      blocks,
      segment.to,
      segment.from,
      segment.cost,
      proof_only(trails),
    )
  }

  allow_detours(edit distances, edit first_steps, places, blocks, proof_only(trails))
  proof floyd.ends(trails, unreachable)
  Atlas {
    trails,
    blocks,
    narrow_distances: narrowed(distances),
    flat_distances: flattened(distances[..places * blocks]),
    distances,
    first_steps: flattened(first_steps[..places * blocks]),
  }
}

inline fn add_step(
  edit distances: [Block<u16>],
  edit first_steps: [Block<u16>],
  blocks: Blocks,
  from: Place,
  to: Place,
  cost: Cost,
  trails: ProofOnly<Trails>,
) {
  proved require from < trails.place_count <= 64 * blocks, to < trails.place_count
  proved require distances.size == 64 * blocks * blocks, shortest(trails, from, to) <= cost
  proved require steps_lead_on(trails, first_steps, distances, blocks)
  claim steps_lead_on(trails, first_steps, distances, blocks)
  claim distances.size == old distances.size and every row in 0..64 * blocks {
    every column in 0..64 * blocks {
      was = (old distances)[row * blocks + column / 64][column % 64]
      distances[row * blocks + column / 64][column % 64]
        == if (row, column) == (from, to) { min(Int(was), Int(cost)) } else { was }
    }
  }

  proof capped.one_place_is_free(trails, [to, to], to, unreachable)
  proof capped.no_detour_is_shorter(
    trails,
    from,
    first_steps[from * blocks + to / 64][to % 64],
    to,
    unreachable,
  )
  edit distance = distances[from * blocks + to / 64][to % 64]
  distance = min(distance, u16.of(cost) else unreachable)
  first_steps[from * blocks + to / 64][to % 64] = u16(to)
}

// This is the Floyd-Warshall method.
simd fn allow_detours(
  edit distances: [Block<u16>],
  edit first_steps: [Block<u16>],
  places: Size,
  blocks: Blocks,
  trails: ProofOnly<Trails>,
) {
  proved require places == trails.place_count <= 64 * blocks
  proved require is_under_way(trails, distances, first_steps, blocks, 0, 0)
  claim is_under_way(trails, distances, first_steps, blocks, places, 0)

  for via in 0..places {
    invariant is_under_way(trails, distances, first_steps, blocks, via, 0)

    proof floyd.takes_a_round(trails, via, unreachable)
    for from in 0..places {
      invariant is_under_way(trails, distances, first_steps, blocks, via, from * 64 * blocks)

      lead = distances[from * blocks + via / 64][via % 64]
      if lead == unreachable { continue }
      first_step = first_steps[from * blocks + via / 64][via % 64]
      proof goes_by_the_same_step(trails, via, from, first_step)
      for block in 0..blocks {
        invariant is_under_way(
          trails,
          distances,
          first_steps,
          blocks,
          via,
          (from * blocks + block) * 64,
        )

        onward = distances[via * blocks + block]
        prove lead == through(trails, via, from, via, unreachable)
        prove every k in 0..64 {
          onward[k] == through(trails, via, via, block * 64 + k, unreachable)
        }

        prove every k in 0..64 {
          distances[from * blocks + block][k]
            == through(trails, via, from, block * 64 + k, unreachable)
        }

        var best = distances[from * blocks + block], steps = first_steps[from * blocks + block]
        for k in 0..64 {
          detour = lead.saturating_add(onward[k])
          steps[k] = if detour < best[k] { first_step } else { steps[k] }
          best[k] = min(best[k], detour)
        }

        prove every k in 0..64 { leads_on(trails, from, block * 64 + k, steps[k], best[k]) }
        proof block_is_of_one_row(blocks, from, block)
        distances[from * blocks + block] = best
        first_steps[from * blocks + block] = steps
      }
    }
  }
}

simd fn narrowed(rows: [Block<u16>]) -> List<Block<u8>> {
  claim result.size == rows.size and every i, block in rows {
    every k in 0..64 { result[i][k] == min(block[k], 255) }
  }

  var narrow = List.filled(rows.size, [u8(0); 64])
  for i, block in rows {
    for k in 0..64 { narrow[i][k] = u8(min(block[k], 255)) }
  }

  narrow
}

fn flattened(rows: [Block<u16>]) -> List<u16> {
  claim result.size == rows.size * 64 and is_flat(result, rows)

  var cells = List<u16>()
  cells.reserve(rows.size * 64)
  for block in rows { cells.extend(block) }

  cells
}

pub inline fn Atlas.distances_from(self, place: Place) -> [u16] {
  claim place < @trails.place_count and result.size == @blocks * 64
  claim every to, distance in result { distance == shortest(@trails, place, to) }

  @flat_distances.chunk(place, @blocks * 64)
}

pub inline fn Atlas.distance(self, from: Place, to: Place) -> u16 {
  claim from < @trails.place_count and result == shortest(@trails, from, to)

  @distances_from(from)[to]
}

// The name is the first place that all of the sites are joined to, or none if they're apart.
pub spec fn is_piece_of(trails: Trails, sites: [Place], name: Place?) -> Bool {
  first = name else return not connects(trails.segments, sites)
  not sites.is_empty()
    and (every site in sites { joins(trails.segments, site, first) })
    and (every earlier in 0..first { not joins(trails.segments, earlier, first) })
}

// Names the piece of the map that holds all of the sites by its first place, or returns none if no
// piece does. A hand is possible just if its cards are in one piece. `Trails.pieces` finds the same
// pieces, but may name them by other places.
pub fn Atlas.piece_of(self, sites: [Place]) -> Place? {
  claim is_piece_of(@trails, sites, result)

  prove every from: Place {
    every to: Place {
      (shortest(@trails, from, to) < unreachable) == joins(@trails.segments, from, to)
    }
  } by {
    forest.path_means_joined(@trails, from, to, unreachable)
  }

  if sites.any(site => @distance(sites[0], site) == unreachable) { return none }

  var first: Place = 0
  while @distance(sites[0], first) == unreachable { first += 1 }
  first
}

// Calls `visit` with each place on the path, from one end to the other.
pub inline fn Atlas.each_place(self, path: Path, visit: fn(Int)) {
  to = Size(path.to)
  var place = Size(path.from)
  loop {
    visit(place)
    if place == to { break }
    place = @first_step(place, to)
  }
}

inline fn Atlas.first_step(self, from: Place, to: Place) -> Place {
  claim if from < @trails.place_count and to < @trails.place_count {
    leads_on(@trails, from, to, result, shortest(@trails, from, to))
  }

  Size(@first_steps[from * @blocks * 64 + to])
}
