// Rows of costs with one cell for each place, and the vector loops that do nearly all the work.
// A row is made of blocks of `lanes` cells, and a block is meant to be one 64-byte vector.
import ./trails { Place, Trails }

// An unsigned integer whose largest value stands for "can't be reached". Sums stop at that value,
// which loses nothing as long as every cheapest network costs less.
pub trait Cell: Plain + Ordered {
  infinity() -> Self
  largest() -> Self  // one less
  from_cost(cost: u32) -> Self
  capped(cost: u16) -> Self  // infinity, if it doesn't fit
  cost(self) -> Int
  plus(self, other: Self) -> Self
}

pub u8 is Cell {
  fn infinity() -> u8 { u8.max_value() }
  fn largest() -> u8 { u8.max_value() - 1 }
  fn from_cost(cost: u32) -> u8 { u8(cost) }
  fn capped(cost: u16) -> u8 { u8(min(cost, 255)) }
  fn cost(self) -> Int { Int(self) }
  fn plus(self, other: u8) -> u8 { @saturating_add(other) }
}

pub u16 is Cell {
  fn infinity() -> u16 { u16.max_value() }
  fn largest() -> u16 { u16.max_value() - 1 }
  fn from_cost(cost: u32) -> u16 { u16(cost) }
  fn capped(cost: u16) -> u16 { cost }
  fn cost(self) -> Int { Int(self) }
  fn plus(self, other: u16) -> u16 { @saturating_add(other) }
}

pub u32 is Cell {
  fn infinity() -> u32 { u32.max_value() }
  fn largest() -> u32 { u32.max_value() - 1 }
  fn from_cost(cost: u32) -> u32 { cost }
  fn capped(cost: u16) -> u32 { u32(cost) }
  fn cost(self) -> Int { Int(self) }
  fn plus(self, other: u32) -> u32 { @saturating_add(other) }
}

pub u64 is Cell {
  fn infinity() -> u64 { u64.max_value() }
  fn largest() -> u64 { u64.max_value() - 1 }
  fn from_cost(cost: u32) -> u64 { u64(cost) }
  fn capped(cost: u16) -> u64 { u64(cost) }
  fn cost(self) -> Int { Int(self) }
  fn plus(self, other: u64) -> u64 { @saturating_add(other) }
}

// The cost of the cheapest path between each two places. It's stored as strips that are one block
// wide and have a block for each place, so that the loops below read straight through memory.
pub type Distances<T: Cell, lanes> { strips: List<List<[T; lanes]>> }

pub fn Distances.new(trails: Trails) -> Distances<T, lanes> {
  strip = List.filled(trails.place_count, [T.infinity(); lanes])
  var distances = Distances { strips: List.filled(trails.place_count.ceil_div(lanes), strip) }
  for place in 0..trails.place_count { distances.lower(place, place, T.from_cost(0)) }
  for segment in trails.segments {
    distances.lower(segment.from, segment.to, T.from_cost(segment.cost))
    distances.lower(segment.to, segment.from, T.from_cost(segment.cost))
  }

  // This is the Floyd-Warshall method.
  for via in 0..trails.place_count {
    leads = List.filled_by(trails.place_count, from => distances.get(from, via))
    for edit blocks in distances.strips { allow_detours<T, lanes>(edit blocks, via, leads) }
  }

  distances
}

pub inline fn Distances.get(self, from: Place, to: Place) -> T {
  @strips[to / lanes][from][to % lanes]
}

fn Distances.lower(edit self, from: Place, to: Place, cost: T) {
  @strips[to / lanes][from][to % lanes] = min(cost, @get(from, to))
}

// `leads` has the cost from each place to `via`.
simd fn allow_detours<T: Cell, lanes>(edit strip: [[T; lanes]], via: Place, leads: [T]) {
  require leads.size == strip.size

  onward = strip[via]
  for from, lead in leads {
    var best = strip[from]
    for k in 0..lanes { best[k] = min(best[k], lead.plus(onward[k])) }
    strip[from] = best
  }
}

// All the rows are in one flat list, and a row's number is a bitmask of sites.
pub type Rows<T: Cell, lanes> {
  places: Size,
  blocks_per_row: Size,
  blocks: List<[T; lanes]>,
  joins: List<T>,  // scratch space for one row
}

pub fn Rows.new(places: Size) -> Rows<T, lanes> {
  blocks_per_row = places.ceil_div(lanes)
  joins = List.filled(blocks_per_row * lanes, T.infinity())
  Rows { places, blocks_per_row, blocks: [], joins }
}

pub fn Rows.grow_to(edit self, count: Size) {
  @blocks.grow_to(count * @blocks_per_row, [T.infinity(); lanes])
}

pub inline fn Rows.get(self, subset: Size, place: Place) -> T {
  @blocks[subset * @blocks_per_row + place / lanes][place % lanes]
}

// Fills the row of a subset that has just one site.
pub fn Rows.fill_single(edit self, subset: Size, site: Place, distances: Distances<T, lanes>) {
  for block, strip in distances.strips { @blocks[subset * @blocks_per_row + block] = strip[site] }
}

// Fills the row of a larger subset from those of its parts, which is the Dreyfus-Wagner step.
pub simd fn Rows.fill_from_parts(edit self, subset: Size, distances: Distances<T, lanes>) {
  stride = @blocks_per_row
  edit blocks = @blocks[..]

  // For each place, find the cheapest way to split the subset in two and join both parts there. The
  // lowest bit always stays in the other part, so that each split is tried once.
  movable = subset & (subset - 1)
  for block in 0..stride {
    var best = [T.infinity(); lanes], part = movable
    while part != 0 {
      one = blocks[part * stride + block]
      other = blocks[(subset ^ part) * stride + block]
      for k in 0..lanes { best[k] = min(best[k], one[k].plus(other[k])) }
      part = (part - 1) & movable
    }

    @joins[block * lanes..(block + 1) * lanes].copy_from(best)
  }

  // Then let each place walk to whichever join is cheapest for it, which may be its own.
  joins = @joins[..@places]
  for block, strip in distances.strips {
    walks = strip[..joins.size]
    var best = [T.infinity(); lanes]
    for place, join in joins {
      walk = walks[place]
      for k in 0..lanes { best[k] = min(best[k], join.plus(walk[k])) }
    }

    blocks[subset * stride + block] = best
  }
}
