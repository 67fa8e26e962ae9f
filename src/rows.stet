// Rows of costs with one cell for each place, and the two vector loops that do nearly all the work.
// A row is a run of 64-byte blocks, and all the rows are in one flat list.

// An unsigned integer whose largest value stands for "can't be reached". Sums stop at that value,
// which loses nothing as long as every cheapest network costs less.
pub trait Cell: Plain + Ordered {
  infinity() -> Self
  from_cost(cost: u32) -> Self
  cost(self) -> Int
  plus(self, other: Self) -> Self
}

pub u8 is Cell {
  fn infinity() -> u8 { u8.max_value() }
  fn from_cost(cost: u32) -> u8 { u8(cost) }
  fn cost(self) -> Int { Int(self) }
  fn plus(self, other: u8) -> u8 { @saturating_add(other) }
}

pub u16 is Cell {
  fn infinity() -> u16 { u16.max_value() }
  fn from_cost(cost: u32) -> u16 { u16(cost) }
  fn cost(self) -> Int { Int(self) }
  fn plus(self, other: u16) -> u16 { @saturating_add(other) }
}

pub u32 is Cell {
  fn infinity() -> u32 { u32.max_value() }
  fn from_cost(cost: u32) -> u32 { cost }
  fn cost(self) -> Int { Int(self) }
  fn plus(self, other: u32) -> u32 { @saturating_add(other) }
}

pub u64 is Cell {
  fn infinity() -> u64 { u64.max_value() }
  fn from_cost(cost: u32) -> u64 { u64(cost) }
  fn cost(self) -> Int { Int(self) }
  fn plus(self, other: u64) -> u64 { @saturating_add(other) }
}

pub type Rows<T: Cell, lanes> { places: Size, blocks_per_row: Size, blocks: List<[T; lanes]> }

pub fn Rows.new(places: Size) -> Rows<T, lanes> {
  Rows { places, blocks_per_row: places.ceil_div(lanes), blocks: [] }
}

// Adds rows of infinity until there are at least `count`.
pub fn Rows.grow_to(edit self, count: Size) {
  @blocks.grow_to(count * @blocks_per_row, [T.infinity(); lanes])
}

pub inline fn Rows.get(self, row: Size, place: Size) -> T {
  @blocks[row * @blocks_per_row + place / lanes][place % lanes]
}

pub inline fn Rows.set(edit self, row: Size, place: Size, cell: T) {
  @blocks[row * @blocks_per_row + place / lanes][place % lanes] = cell
}

pub fn Rows.copy_row(edit self, row: Size, source: Rows<T, lanes>, source_row: Size) {
  for block in 0..@blocks_per_row {
    @blocks[row * @blocks_per_row + block] = source.blocks[source_row * @blocks_per_row + block]
  }
}

// Turns the costs of single segments into the costs of cheapest paths, by Floyd-Warshall. There has
// to be a row for each place.
pub simd fn Rows.close_paths(edit self) {
  for via in 0..@places {
    for from in 0..@places {
      lead = @get(from, via)
      if lead == T.infinity() { continue }
      for block in 0..@blocks_per_row {
        onward = @blocks[via * @blocks_per_row + block]
        var best = @blocks[from * @blocks_per_row + block]
        for k in 0..lanes { best[k] = min(best[k], lead.plus(onward[k])) }
        @blocks[from * @blocks_per_row + block] = best
      }
    }
  }
}

// The first half of a Dreyfus-Wagner step, for rows that are indexed by bitmask. For each place, it
// finds the cheapest way to split the subset in two and join both parts there.
pub simd fn Rows.join_parts(edit self, subset: Size) {
  // The lowest bit always stays in the other part, so that each split is tried once.
  movable = subset & (subset - 1)
  stride = @blocks_per_row
  edit blocks = @blocks[..]
  for block in 0..stride {
    var best = [T.infinity(); lanes], part = movable
    while part != 0 {
      one = blocks[part * stride + block]
      other = blocks[(subset ^ part) * stride + block]
      for k in 0..lanes { best[k] = min(best[k], one[k].plus(other[k])) }
      part = (part - 1) & movable
    }

    blocks[subset * stride + block] = best
  }
}

// The second half. Each place may instead walk to another one, and meet the parts there.
pub simd fn Rows.walk_to_joins(edit self, row: Size, distances: Rows<T, lanes>) {
  stride = @blocks_per_row
  edit own = @blocks[row * stride..(row + 1) * stride]

  // This reads blocks that it has already lowered. That's harmless, since two walks in a row are
  // never cheaper than the cheapest single one.
  for block in 0..stride {
    var best = own[block]
    for join in 0..@places {
      joined = own[join / lanes][join % lanes]
      walk = distances.blocks[join * stride + block]
      for k in 0..lanes { best[k] = min(best[k], joined.plus(walk[k])) }
    }

    own[block] = best
  }
}
