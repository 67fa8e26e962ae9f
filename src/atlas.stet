// The cheapest path between each two places of a board, laid out for vector loops.
import ./trails { Place, Trails }

// A place's number has to fit in a byte.
pub const max_places = 256

// The distance between places that no path joins. Every network on the map has to cost less.
pub const unreachable = u16.max_value()

// A row has a cell for each place, in blocks of 64. A table is a flat list of rows, and the
// distances have a row for every cell, even the spare ones.
pub type Block<T> = [T; 64]

pub type Blocks = Int where 1 <= it <= 4

// A cheapest path, known by its ends.
pub data Path { from: u8, to: u8 }

pub type Atlas {
  pub readonly trails: Trails,
  pub readonly blocks: Blocks,  // in a row: 1, 2 or 4
  pub readonly distances: List<Block<u16>>,
  pub readonly narrow_distances: List<Block<u8>>,  // These stop at 255.
  flat_distances: List<u16>,  // the same again, which is quicker to read a cell at a time
  first_steps: List<u16>,
}

pub fn Atlas.new(take trails: Trails) -> Atlas {
  require trails.place_count <= max_places

  places = trails.place_count
  blocks: Blocks = if places <= 64 { 1 } else if places <= 128 { 2 } else { 4 }
  var distances = List.filled(64 * blocks * blocks, [unreachable; 64])
  var first_steps = List.filled(places * blocks, [u16(0); 64])
  for place in 0..places { distances[place * blocks + place / 64][place % 64] = 0 }
  for segment in trails.segments {
    for (from, to) in [(segment.from, segment.to), (segment.to, segment.from)] {
      edit distance = distances[from * blocks + to / 64][to % 64]
      distance = min(distance, u16.of(segment.cost) else unreachable)
      first_steps[from * blocks + to / 64][to % 64] = u16(to)
    }
  }

  allow_detours(edit distances, edit first_steps, places, blocks)
  Atlas {
    trails,
    blocks,
    narrow_distances: narrowed(distances),
    flat_distances: flattened(distances[..places * blocks]),
    distances,
    first_steps: flattened(first_steps[..places * blocks]),
  }
}

// This is the Floyd-Warshall method.
simd fn allow_detours(
  edit distances: [Block<u16>],
  edit first_steps: [Block<u16>],
  places: Size,
  blocks: Size,
) {
  for via in 0..places {
    for from in 0..places {
      lead = distances[from * blocks + via / 64][via % 64]
      if lead == unreachable { continue }
      first_step = first_steps[from * blocks + via / 64][via % 64]
      for block in 0..blocks {
        onward = distances[via * blocks + block]
        var best = distances[from * blocks + block], steps = first_steps[from * blocks + block]
        for k in 0..64 {
          detour = lead.saturating_add(onward[k])
          steps[k] = if detour < best[k] { first_step } else { steps[k] }
          best[k] = min(best[k], detour)
        }

        distances[from * blocks + block] = best
        first_steps[from * blocks + block] = steps
      }
    }
  }
}

simd fn narrowed(rows: [Block<u16>]) -> List<Block<u8>> {
  var narrow = List.filled(rows.size, [u8(0); 64])
  for i, block in rows {
    for k in 0..64 { narrow[i][k] = u8(min(block[k], 255)) }
  }

  narrow
}

fn flattened(rows: [Block<u16>]) -> List<u16> {
  var cells = List<u16>()
  cells.reserve(rows.size * 64)
  for block in rows { cells.extend(block) }
  cells
}

pub inline fn Atlas.distances_from(self, place: Place) -> [u16] {
  @flat_distances.chunk(place, @blocks * 64)
}

pub inline fn Atlas.distance(self, from: Place, to: Place) -> u16 { @distances_from(from)[to] }

// Names the piece of the map that holds all of the sites by its first place, or returns none if no
// piece does. A hand is possible just if its cards are in one zone.
pub fn Atlas.zone_of(self, sites: [Place]) -> Place? {
  if sites.any(site => @distance(sites[0], site) == unreachable) { return none }

  var first: Place = 0
  while @distance(sites[0], first) == unreachable { first += 1 }
  first
}

// Calls `visit` with each place on the path, from one end to the other.
pub inline fn Atlas.each_place(self, path: Path, visit: fn(Place)) {
  to = Size(path.to)
  var place = Size(path.from)
  loop {
    visit(place)
    if place == to { break }
    place = Size(@first_steps[place * @blocks * 64 + to])
  }
}
