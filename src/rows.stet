// Rows of costs with one cell for each place, and the vector loops that do nearly all the work.
// A row is made of blocks of `lanes` cells, and a block is meant to be one 64-byte vector.
import ./capped { distance }
import ./floyd { direct, through }
import ./trails { Place, Trails }

// An unsigned integer whose largest value stands for "can't be reached". Sums stop at that value,
// which loses nothing as long as every cheapest network costs less.
pub trait Cell: Plain + Ordered {
  infinity() -> Self
  largest() -> Self  // one less
  from_cost(cost: u32) -> Self
  capped(cost: u16) -> Self  // infinity, if it doesn't fit
  cost(self) -> Int
  plus(self, other: Self) -> Self
  spec exact(self) -> u64
}

pub spec fn cap<T: Cell>() -> u64 { T.infinity().exact() }

pub u8 is Cell {
  fn infinity() -> u8 { u8.max_value() }
  fn largest() -> u8 { u8.max_value() - 1 }
  fn from_cost(cost: u32) -> u8 { u8(cost) }
  fn capped(cost: u16) -> u8 { u8(min(cost, 255)) }
  fn cost(self) -> Int { Int(self) }
  fn plus(self, other: u8) -> u8 { @saturating_add(other) }
  spec fn exact(self) -> u64 { self }
}

pub u16 is Cell {
  fn infinity() -> u16 { u16.max_value() }
  fn largest() -> u16 { u16.max_value() - 1 }
  fn from_cost(cost: u32) -> u16 { u16(cost) }
  fn capped(cost: u16) -> u16 { cost }
  fn cost(self) -> Int { Int(self) }
  fn plus(self, other: u16) -> u16 { @saturating_add(other) }
  spec fn exact(self) -> u64 { self }
}

pub u32 is Cell {
  fn infinity() -> u32 { u32.max_value() }
  fn largest() -> u32 { u32.max_value() - 1 }
  fn from_cost(cost: u32) -> u32 { cost }
  fn capped(cost: u16) -> u32 { u32(cost) }
  fn cost(self) -> Int { Int(self) }
  fn plus(self, other: u32) -> u32 { @saturating_add(other) }
  spec fn exact(self) -> u64 { self }
}

pub u64 is Cell {
  fn infinity() -> u64 { u64.max_value() }
  fn largest() -> u64 { u64.max_value() - 1 }
  fn from_cost(cost: u32) -> u64 { u64(cost) }
  fn capped(cost: u16) -> u64 { u64(cost) }
  fn cost(self) -> Int { Int(self) }
  fn plus(self, other: u64) -> u64 { @saturating_add(other) }
  spec fn exact(self) -> u64 { self }
}

// The cost of the cheapest path between each two places. It's stored as strips that are one block
// wide and have a block for each place, so that the loops below read straight through memory.
pub type Distances<T: Cell, lanes> { strips: List<List<[T; lanes]>> }

// Each cell, even a spare one, has the cost of the cheapest path.
pub spec fn Distances.are_of(self, trails: Trails) -> Bool {
  @hold(trails.place_count, (from, to) => distance(trails, from, to, cap<T>()))
}

spec fn Distances.hold(self, places: Size, cost: fn(Place, Place) -> Int) -> Bool {
  @strips.size == places.ceil_div(lanes) and every block in 0..@strips.size {
    strip_holds<T, lanes>(@strips[block], block, places, cost)
  }
}

spec fn strip_holds<T: Cell, lanes>(
  strip: [[T; lanes]],
  block: Int,
  places: Size,
  cost: fn(Place, Place) -> Int,
) -> Bool {
  0 <= block < places.ceil_div(lanes) and strip.size == places and every from in 0..places {
    every k in 0..lanes { strip[from][k].exact() == cost(from, block * lanes + k) }
  }
}

pub fn Distances.new(trails: Trails) -> Distances<T, lanes> {
  claim result.are_of(trails)

  spec places = trails.place_count
  strip = List.filled(trails.place_count, [T.infinity(); lanes])
  var distances = Distances { strips: List.filled(trails.place_count.ceil_div(lanes), strip) }
  for place in 0..trails.place_count {
    invariant distances.hold(places, (from, to) => if from == to and to < place {
      0
    } else {
      cap<T>()
    })

    distances.lower(place, place, T.from_cost(0))
  }

  for at, segment in trails.segments {
    invariant distances.hold(
      places,
      (from, to) => direct(trails.segments[..at], from, to, cap<T>()),
    )

    distances.lower(segment.from, segment.to, T.from_cost(segment.cost))
    distances.lower(segment.to, segment.from, T.from_cost(segment.cost))
  }

  // This is the Floyd-Warshall method.
  proof floyd.starts(trails, cap<T>())
  for via in 0..trails.place_count {
    invariant distances.hold(places, (from, to) => through(trails, via, from, to, cap<T>()))

    leads = List.filled_by(trails.place_count, from => distances.get(from, via))
    proof floyd.takes_a_round(trails, via, cap<T>())
    spec before = distances.strips
    for block, edit blocks in distances.strips {
      invariant distances.strips.size == before.size
      invariant every later in block..before.size { distances.strips[later] == before[later] }
      invariant every done in 0..block {
        strip_holds<T, lanes>(
          distances.strips[done],
          done,
          places,
          (from, to) => through(trails, via + 1, from, to, cap<T>()),
        )
      }

      allow_detours<T, lanes>(edit blocks, via, leads)
    }
  }

  proof floyd.ends(trails, cap<T>())
  distances
}

pub inline fn Distances.get(self, from: Place, to: Place) -> T {
  @strips[to / lanes][from][to % lanes]
}

fn Distances.lower(edit self, from: Place, to: Place, cost: T) {
  @strips[to / lanes][from][to % lanes] = min(cost, @get(from, to))
}

// `leads` has the cost from each place to `via`.
simd fn allow_detours<T: Cell, lanes>(edit strip: [[T; lanes]], via: Place, leads: [T]) {
  require leads.size == strip.size
  claim strip.size == old strip.size and via < strip.size and every from in 0..strip.size {
    every k in 0..lanes {
      strip[from][k].exact()
        == min((old strip)[from][k].exact(), leads[from].exact() + (old strip)[via][k].exact())
    }
  }

  onward = strip[via]
  for from, lead in leads {
    var best = strip[from]
    for k in 0..lanes { best[k] = min(best[k], lead.plus(onward[k])) }
    strip[from] = best
  }
}

// All the rows are in one flat list, and a row's number is a bitmask of sites.
pub type Rows<T: Cell, lanes> {
  places: Size,
  blocks_per_row: Size,
  blocks: List<[T; lanes]>,
  joins: List<T>,  // scratch space for one row
}

pub fn Rows.new(places: Size) -> Rows<T, lanes> {
  blocks_per_row = places.ceil_div(lanes)
  joins = List.filled(blocks_per_row * lanes, T.infinity())
  Rows { places, blocks_per_row, blocks: [], joins }
}

pub fn Rows.grow_to(edit self, count: Size) {
  @blocks.grow_to(count * @blocks_per_row, [T.infinity(); lanes])
}

pub inline fn Rows.get(self, subset: Size, place: Place) -> T {
  @blocks[subset * @blocks_per_row + place / lanes][place % lanes]
}

// Fills the row of a subset that has just one site.
pub fn Rows.fill_single(edit self, subset: Size, site: Place, distances: Distances<T, lanes>) {
  for block, strip in distances.strips { @blocks[subset * @blocks_per_row + block] = strip[site] }
}

// Fills the row of a larger subset from those of its parts, which is the Dreyfus-Wagner step.
pub simd fn Rows.fill_from_parts(edit self, subset: Size, distances: Distances<T, lanes>) {
  stride = @blocks_per_row
  edit blocks = @blocks[..]

  // For each place, find the cheapest way to split the subset in two and join both parts there. The
  // lowest bit always stays in the other part, so that each split is tried once.
  movable = subset & (subset - 1)
  for block in 0..stride {
    var best = [T.infinity(); lanes], part = movable
    while part != 0 {
      one = blocks[part * stride + block]
      other = blocks[(subset ^ part) * stride + block]
      for k in 0..lanes { best[k] = min(best[k], one[k].plus(other[k])) }
      part = (part - 1) & movable
    }

    @joins[block * lanes..(block + 1) * lanes].copy_from(best)
  }

  // Then let each place walk to whichever join is cheapest for it, which may be its own.
  joins = @joins[..@places]
  for block, strip in distances.strips {
    walks = strip[..joins.size]
    var best = [T.infinity(); lanes]
    for place, join in joins {
      walk = walks[place]
      for k in 0..lanes { best[k] = min(best[k], join.plus(walk[k])) }
    }

    blocks[subset * stride + block] = best
  }
}
