// Rows of costs with one cell for each place, and the vector loops that do nearly all the work.
// A row is made of blocks of `lanes` cells, and a block is meant to be one 64-byte vector.
import ./theory/bitsets { has_several, max_bits, splits }
import ./theory/branches { Fork, Ideal }
import ./theory/capped { distance }
import ./theory/floyd { direct, through }
import ./trails { Place, Trails }

part proofs/rows

// An unsigned integer whose largest value stands for "can't be reached". Sums stop at that value,
// which loses nothing as long as every cheapest network costs less.
pub trait Cell: Plain + Ordered {
  infinity() -> Self
  largest() -> Self  // one less
  from_cost(cost: u32) -> Self
  capped(cost: u16) -> Self  // infinity, if it doesn't fit
  cost(self) -> Int
  plus(self, other: Self) -> Self
  spec exact(self) -> u64
}

pub spec fn cap<T: Cell>() -> u64 { T.infinity().exact() }

pub u8 is Cell {
  fn infinity() -> u8 { u8.max_value() }
  fn largest() -> u8 { u8.max_value() - 1 }
  fn from_cost(cost: u32) -> u8 { u8(cost) }
  fn capped(cost: u16) -> u8 { u8(min(cost, 255)) }
  fn cost(self) -> Int { Int(self) }
  fn plus(self, other: u8) -> u8 { @saturating_add(other) }
  spec fn exact(self) -> u64 { self }
}

pub u16 is Cell {
  fn infinity() -> u16 { u16.max_value() }
  fn largest() -> u16 { u16.max_value() - 1 }
  fn from_cost(cost: u32) -> u16 { u16(cost) }
  fn capped(cost: u16) -> u16 { cost }
  fn cost(self) -> Int { Int(self) }
  fn plus(self, other: u16) -> u16 { @saturating_add(other) }
  spec fn exact(self) -> u64 { self }
}

pub u32 is Cell {
  fn infinity() -> u32 { u32.max_value() }
  fn largest() -> u32 { u32.max_value() - 1 }
  fn from_cost(cost: u32) -> u32 { cost }
  fn capped(cost: u16) -> u32 { u32(cost) }
  fn cost(self) -> Int { Int(self) }
  fn plus(self, other: u32) -> u32 { @saturating_add(other) }
  spec fn exact(self) -> u64 { self }
}

pub u64 is Cell {
  fn infinity() -> u64 { u64.max_value() }
  fn largest() -> u64 { u64.max_value() - 1 }
  fn from_cost(cost: u32) -> u64 { u64(cost) }
  fn capped(cost: u16) -> u64 { u64(cost) }
  fn cost(self) -> Int { Int(self) }
  fn plus(self, other: u64) -> u64 { @saturating_add(other) }
  spec fn exact(self) -> u64 { self }
}

// The cost of the cheapest path between each two places. It's stored as strips that are one block
// wide and have a block for each place, so that the loops below read straight through memory.
pub type Distances<T: Cell, lanes> { strips: List<List<[T; lanes]>> }

// Each cell, even a spare one, has the cost of the cheapest path.
pub spec fn Distances.are_of(self, trails: Trails) -> Bool {
  @hold(trails.place_count, (from, to) => distance(trails, from, to, cap<T>()))
}

spec fn Distances.hold(self, places: Size, cost: fn(Place, Place) -> Int) -> Bool {
  @strips.size == places.ceil_div(lanes) and every block in 0..@strips.size {
    strip_holds<T, lanes>(@strips[block], block, places, cost)
  }
}

spec fn strip_holds<T: Cell, lanes>(
  strip: [[T; lanes]],
  block: Int,
  places: Size,
  cost: fn(Place, Place) -> Int,
) -> Bool {
  0 <= block < places.ceil_div(lanes) and strip.size == places and every from in 0..places {
    every k in 0..lanes { strip[from][k].exact() == cost(from, block * lanes + k) }
  }
}

pub fn Distances.new(trails: Trails) -> Distances<T, lanes> {
  claim result.are_of(trails)

  spec places = trails.place_count
  strip = List.filled(trails.place_count, [T.infinity(); lanes])
  var distances = Distances { strips: List.filled(trails.place_count.ceil_div(lanes), strip) }
  for place in 0..trails.place_count {
    invariant distances.hold(places, (from, to) => if from == to and to < place {
      0
    } else {
      cap<T>()
    })

    distances.lower(place, place, T.from_cost(0))
  }

  for at, segment in trails.segments {
    invariant distances.hold(
      places,
      (from, to) => direct(trails.segments[..at], from, to, cap<T>()),
    )

    distances.lower(segment.from, segment.to, T.from_cost(segment.cost))
    distances.lower(segment.to, segment.from, T.from_cost(segment.cost))
  }

  // This is the Floyd-Warshall method.
  proof floyd.starts(trails, cap<T>())
  for via in 0..trails.place_count {
    invariant distances.hold(places, (from, to) => through(trails, via, from, to, cap<T>()))

    leads = List.filled_by(trails.place_count, from => distances.get(from, via))
    proof floyd.takes_a_round(trails, via, cap<T>())
    spec before = distances.strips
    for block, edit blocks in distances.strips {
      invariant distances.strips.size == before.size
      invariant every later in block..before.size { distances.strips[later] == before[later] }
      invariant every done in 0..block {
        strip_holds<T, lanes>(
          distances.strips[done],
          done,
          places,
          (from, to) => through(trails, via + 1, from, to, cap<T>()),
        )
      }

      allow_detours<T, lanes>(edit blocks, via, leads)
    }
  }

  proof floyd.ends(trails, cap<T>())
  distances
}

pub inline fn Distances.get(self, from: Place, to: Place) -> T {
  @strips[to / lanes][from][to % lanes]
}

fn Distances.lower(edit self, from: Place, to: Place, cost: T) {
  @strips[to / lanes][from][to % lanes] = min(cost, @get(from, to))
}

// `leads` has the cost from each place to `via`.
simd fn allow_detours<T: Cell, lanes>(edit strip: [[T; lanes]], via: Place, leads: [T]) {
  require leads.size == strip.size
  claim strip.size == old strip.size and via < strip.size and every from in 0..strip.size {
    every k in 0..lanes {
      strip[from][k].exact()
        == min((old strip)[from][k].exact(), leads[from].exact() + (old strip)[via][k].exact())
    }
  }

  onward = strip[via]
  for from, lead in leads {
    var best = strip[from]
    for k in 0..lanes { best[k] = min(best[k], lead.plus(onward[k])) }
    strip[from] = best
  }
}

// All the rows are in one flat list, and a row's number is a bitmask of sites.
pub type Rows<T: Cell, lanes> {
  pub readonly places: Size,
  blocks_per_row: Size,
  blocks: List<[T; lanes]>,
  joins: List<T>,  // scratch space for one row
}
  claim @blocks_per_row == @places.ceil_div(lanes) and @joins.size == @blocks_per_row * lanes
  claim every method { @places == old @places }

// The row's blocks, or none if the table isn't that large yet.
pub spec fn Rows.row(self, subset: Size) -> [[T; lanes]] {
  start = subset * @blocks_per_row
  if start + @blocks_per_row <= @blocks.size { @blocks[start..start + @blocks_per_row] } else { [] }
}

// The row has the subset's true price at every place.
pub spec fn is_exact<T: Cell, lanes>(row: [[T; lanes]], ideal: Ideal, subset: Size) -> Bool {
  row.size == ideal.trails.place_count.ceil_div(lanes)
    and every place in 0..ideal.trails.place_count {
      row[place / lanes][place % lanes].exact() == ideal.cell(subset, place)
    }
}

spec fn Rows.are_for(self, ideal: Ideal, distances: Distances<T, lanes>) -> Bool {
  ideal.cap == cap<T>()
    and ideal.trails.place_count == @places
    and ideal.sites.size <= max_bits
    and distances.are_of(ideal.trails)
}

pub fn Rows.new(places: Size) -> Rows<T, lanes> {
  claim result.places == places

  blocks_per_row = places.ceil_div(lanes)
  joins = List.filled(blocks_per_row * lanes, T.infinity())
  Rows { places, blocks_per_row, blocks: [], joins }
}

pub fn Rows.grow_to(edit self, count: Size) {
  claim every subset: Size {
    (old self).row(subset).is_empty() or @row(subset) == (old self).row(subset)
  }

  @blocks.grow_to(count * @blocks_per_row, [T.infinity(); lanes])
}

pub inline fn Rows.get(self, subset: Size, place: Place) -> T {
  @blocks[subset * @blocks_per_row + place / lanes][place % lanes]
}

// Fills the row of a subset that has just one site.
pub fn Rows.fill_single(
  edit self,
  subset: Size,
  site: Place,
  distances: Distances<T, lanes>,
  ideal: ProofOnly<Ideal>,
) {
  proved require @are_for(ideal, distances)
  proved require every place: Place { ideal.cell(subset, place) == ideal.distance(site, place) }
  claim is_exact<T, lanes>(@row(subset), ideal, subset)
  claim every other: Size { other == subset or @row(other) == (old self).row(other) }

  spec start = subset * @blocks_per_row
  for block, strip in distances.strips {
    invariant block == 0 or (start + block <= @blocks.size and site < @places)

    @blocks[subset * @blocks_per_row + block] = strip[site]
  }
}

// Fills the row of a larger subset from those of its parts, which is the Dreyfus-Wagner step.
pub simd fn Rows.fill_from_parts(
  edit self,
  subset: Size,
  distances: Distances<T, lanes>,
  ideal: ProofOnly<Ideal>,
) {
  proved require @are_for(ideal, distances), has_several(subset), subset < 1 << max_bits
  proved require every part in 1..subset {
    if part & subset == part { is_exact<T, lanes>(@row(part), ideal, part) }
  }

  claim is_exact<T, lanes>(@row(subset), ideal, subset)
  claim every other: Size { other == subset or @row(other) == (old self).row(other) }

  spec places = @places
  stride = @blocks_per_row
  edit blocks = @blocks[..]

  // For each place, find the cheapest way to split the subset in two and join both parts there. The
  // lowest bit always stays in the other part, so that each split is tried once.
  movable = subset & (subset - 1)
  for block in 0..stride {
    invariant every place in 0..min(block * lanes, places) {
      is_best_join(ideal, subset, place, 0, @joins[place].exact())
    }

    var best = [T.infinity(); lanes], part = movable
    while part != 0 {
      // It counts down through the subsets of `movable`.
      invariant 0 <= part and part & movable == part
      invariant every k in 0..lanes {
        if block * lanes + k < places {
          is_best_join(ideal, subset, block * lanes + k, part, best[k].exact())
        }
      }

      prove splits(subset, part, subset ^ part) and 0 < part < subset and 0 < subset ^ part < subset
      prove part & subset == part and (subset ^ part) & subset == subset ^ part
      one = blocks[part * stride + block]
      other = blocks[(subset ^ part) * stride + block]
      prove every k in 0..lanes {
        if block * lanes + k < places {
          one[k].exact() == ideal.cell(part, block * lanes + k)
            and other[k].exact() == ideal.cell(subset ^ part, block * lanes + k)
        }
      }

      spec before = best
      for k in 0..lanes { best[k] = min(best[k], one[k].plus(other[k])) }
      prove every k in 0..lanes {
        if block * lanes + k < places {
          is_best_join(ideal, subset, block * lanes + k, (part - 1) & movable, best[k].exact())
        }
      } by {
        tries_a_part(ideal, subset, part, block * lanes + k, before[k].exact(), best[k].exact())
      }

      part = (part - 1) & movable
    }

    @joins[block * lanes..(block + 1) * lanes].copy_from(best)
  }

  // Then let each place walk to whichever join is cheapest for it, which may be its own.
  joins = @joins[..@places]
  spec start = subset * stride
  for block, strip in distances.strips {
    invariant block == 0 or start + block <= blocks.size
    invariant every end in 0..min(block * lanes, places) {
      blocks[start + end / lanes][end % lanes].exact() == ideal.cell(subset, end)
    }

    walks = strip[..joins.size]
    var best = [T.infinity(); lanes]
    for place, join in joins {
      invariant every k in 0..lanes {
        if block * lanes + k < places {
          is_best_walk(ideal, subset, block * lanes + k, place, best[k].exact())
        }
      }

      proof tries_a_fork(ideal, subset, place, join.exact())
      walk = walks[place]
      for k in 0..lanes { best[k] = min(best[k], join.plus(walk[k])) }
    }

    prove every k in 0..lanes {
      if block * lanes + k < places { best[k].exact() == ideal.cell(subset, block * lanes + k) }
    } by {
      best_walk_is_exact(ideal, subset, block * lanes + k, best[k].exact())
    }

    blocks[subset * stride + block] = best
  }

  proof other_rows_stay(old self, self, subset)
}
