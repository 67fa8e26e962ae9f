// The Dreyfus-Wagner table of subsets.stet, with only the cells that a cheapest network could use.
// On a board that's some 40 rows of a hand's 500, and a few places in each.
//
// A cell stands for a branch, which joins a subset of the sites to the rest of a network at a
// place. Three rules drop cells, by making them infinite. Among a hand's cheapest networks, one
// with the fewest paths that end away from a site keeps to all three.
// 1. A branch costs no more than joining its subset to some other site, or we'd do that instead.
// 2. Nor does it cost more than its subset's ceiling (lineup.stet). Away from a site it costs less,
//    since paths from site to site would otherwise do as well. So such a place has a toll of 1.
// 3. Branches that meet at a site are joined to that site first, and only then to each other.
//
// A subset gets a row only if two of its parts both have a cell at some place.
import masks
import ./atlas { Block, Path, unreachable }
import ./ledger { Ledger, Subset }
import ./lineup { Lineup, max_sites }
import ./networks { Networks }
import ./rows { Cell }
import ./trails { Place }

// The lists are indexed by bitmask. Until a row is finished, it has the cost of joining two parts
// at each place. Rows that aren't in use are infinite.
pub type Pruned<T: Cell, blocks> {
  rows: List<[T; 64 * blocks]>,
  last_splits: List<u16>,
  ceilings: List<Block<T>>,
  scratch: List<Block<T>>,
  ledger: Box<Ledger<blocks>>,
  whole: Subset,
}

pub fn Pruned.new() -> Pruned<T, blocks> {
  ledger = Ledger<blocks>.new()
  Pruned { rows: [], last_splits: [], ceilings: [], scratch: [], ledger, whole: 0 }
}

// Returns the cost of the cheapest network that connects the sites with bits and the place. It's
// exact unless it's infinite, and then the true cost is at least infinity less one.
pub inline fn Pruned.cost(self, place: Place) -> T { @rows[@whole][place] }

// Adds a row of `cost` for every place, in which `unreachable` stands for infinity.
pub simd fn Pruned.add_costs(self, edit costs: List<Block<u16>>) {
  for block in 0..blocks {
    var cells = [u16(0); 64]
    for k in 0..64 {
      cost = @cost(block * 64 + k)
      cells[k] = if cost == T.infinity() { unreachable } else { u16(cost.cost()) }
    }

    costs.push(cells)
  }
}

// Fills the table for the first `bits` sites, which have to be connected. If that's all of the
// sites, `cost` is good for any place. If the root is left out, which is quicker, it's good only
// for the root. After a failure, the table can't be used again.
pub simd fn Pruned.fill(edit self, distances: [Block<T>], lineup: Lineup, bits: Size) {
  require distances.size == 64 * blocks * blocks, lineup.size - 1 <= bits <= lineup.size
  require lineup.size <= max_sites

  if 1 << bits > @rows.size { @make_room(1 << bits) }
  @whole = u16((1 << bits) - 1)
  edit ledger = @ledger.value
  edit rows = @rows[..]
  edit last_splits = @last_splits[..rows.size]
  for subset in ledger.finished() {
    rows[subset] = [T.infinity(); 64 * blocks]
    last_splits[subset] = 0
  }

  ledger.restart(bits)
  marks = Marks<T, blocks>.new(lineup, bits)
  lineup.fill_ceilings<T>(bits, edit @ceilings, edit @scratch)
  ceilings = @ceilings[..]
  var level_ends = [Size(0); max_sites + 1]
  for level in 1..=bits {
    start = ledger.count
    for i in 0..ledger.open_level(level) {
      subset = ledger.arrival(level, i)
      ceiling = ceilings[subset / 64][subset % 64]
      reach = if level == 1 {
        row = row_of<T, blocks>(distances, Size(lineup.sites[subset.trailing_zeros()]))
        marks.prune(row, ceiling, ceiling, edit rows[subset])
      } else {
        row = marks.walk(rows[subset], subset, ceiling, distances)
        marks.prune(row, marks.least_outside(row, subset), ceiling, edit rows[subset])
      }

      ledger.finish(subset, reach)
    }

    level_ends[level] = ledger.count
    first_split = ledger.split_count
    ledger.find_splits(start, level_ends[min(level, bits - level)])
    for split in first_split..ledger.split_count {
      (one, other) = ledger.parts(split)
      whole = one | other
      var joins = rows[whole]
      for k in 0..64 * blocks { joins[k] = min(joins[k], rows[one][k].plus(rows[other][k])) }
      rows[whole] = joins
      ledger.link(split, whole, last_splits[whole])
      last_splits[whole] = u16(split)
    }
  }
}

fn Pruned.make_room(edit self, size: Size) {
  @rows.grow_to(size, [T.infinity(); 64 * blocks])
  @last_splits.grow_to(size, 0)
  @ceilings.grow_to(size.ceil_div(64), [T.infinity(); 64])
  @scratch.grow_to(size.ceil_div(64), [T.infinity(); 64])
}

// Adds a cheapest network for the lineup that was filled last, whose cost is finite.
pub simd fn Pruned.trace(self, distances: [Block<T>], lineup: Lineup, edit networks: Networks) {
  cost = u16(@cost(Size(lineup.root())).cost())
  if @whole == 1 {
    return networks.add(cost, [Path { from: lineup.sites[0], to: lineup.root() }])
  }

  // These are the branches with several sites that are still to trace, and the places they end at.
  var subsets = [@whole; max_sites + 1], ends = [lineup.root(); max_sites + 1]
  var found = [Path { from: 0, to: 0 }; 2 * max_sites], found_count = 0, count = 1
  var next = 0
  while next < count {
    (one, other, fork) = @find_fork(distances, subsets[next], Size(ends[next]))
    found[found_count] = Path { from: ends[next], to: fork }
    found_count += Int(ends[next] != fork)
    next += 1
    for part in [one, other] {
      site = lineup.sites[part.trailing_zeros()]
      is_single = part.count_ones() == 1
      found[found_count] = Path { from: fork, to: site }
      found_count += Int(is_single & (site != fork))
      (subsets[count], ends[count]) = (part, fork)
      count += Int(not is_single)
    }
  }

  networks.add(cost, found[..found_count])
}

// Returns the two parts behind a cell, and the place where they join.
inline fn Pruned.find_fork(
  self,
  distances: [Block<T>],
  subset: Subset,
  end: Place,
) -> (Subset, Subset, u8) {
  cost = @rows[subset][end]
  walks = row_of<T, blocks>(distances, end)
  var split = Size(@last_splits[subset])
  while split != 0 {
    (one, other) = @ledger.parts(split)
    for block in 0..blocks {
      at = block * 64
      forks = masks.bitmask_x64(k => {
        @rows[one][at + k].plus(@rows[other][at + k]).plus(walks[at + k]) == cost
      })

      if forks != 0 { return (one, other, u8(at + masks.first_set_bit(forks))) }
    }

    split = @ledger.previous_split(split)
  }

  panic("every cell has a source")
}

inline fn row_of<T: Cell, blocks>(distances: [Block<T>], place: Place) -> [T; 64 * blocks] {
  var row = [T.infinity(); 64 * blocks]
  for block in 0..blocks {
    cells = distances[place * blocks + block]
    for k in 0..64 { row[block * 64 + k] = cells[k] }
  }

  row
}

// Where a hand's sites are, by place. `with_bits` has a bit for the place of each site but the
// root.
type Marks<T: Cell, blocks> {
  site_bits: [Subset; 64 * blocks],
  tolls: [T; 64 * blocks],
  with_bits: [u64; blocks],
}

inline fn Marks.new(lineup: Lineup, bits: Size) -> Marks<T, blocks> {
  tolls = [T.from_cost(1); 64 * blocks]
  var marks = Marks<T, blocks> { site_bits: [0; 64 * blocks], tolls, with_bits: [0; blocks] }
  for bit in 0..lineup.size {
    site = Size(lineup.sites[bit])
    marks.site_bits[site] = u16(1) << bit
    marks.tolls[site] = T.from_cost(0)
    marks.with_bits[site / 64] |= u64(Int(bit < bits)) << (site % 64)
  }

  marks
}

// Lets each place walk to whichever join is cheapest for it, of those that rules 2 and 3 allow.
inline fn Marks.walk(
  self,
  joins: [T; 64 * blocks],
  subset: Subset,
  ceiling: T,
  distances: [Block<T>],
) -> [T; 64 * blocks] {
  var row = [T.infinity(); 64 * blocks]
  for block in 0..blocks {
    at = block * 64
    barred = masks.bitmask_x64(k => @site_bits[at + k] & ~subset != 0) & @with_bits[block]
    var forks = masks.bitmask_x64(k => joins[at + k].plus(@tolls[at + k]) <= ceiling) & ~barred

    // Taking four at a time saves a branch that's hard to predict. When the forks run out, the
    // block's first place stands in, and its join is as real as any other.
    loop {
      for _ in 0..4 {
        fork = at + masks.first_set_bit(forks) % 64
        forks = masks.clear_first_set_bit(forks)
        join = joins[fork]
        walks = row_of<T, blocks>(distances, fork)
        for k in 0..64 * blocks { row[k] = min(row[k], join.plus(walks[k])) }
      }

      if forks == 0 { break }
    }
  }

  row
}

// Returns the least that it costs to join the subset to another site.
inline fn Marks.least_outside(self, row: [T; 64 * blocks], subset: Subset) -> T {
  var least = T.infinity()
  for k in 0..64 * blocks {
    least = min(least, if @site_bits[k] & ~subset != 0 { row[k] } else { T.infinity() })
  }

  least
}

// Keeps the cells that rules 1 and 2 allow, and returns a bit for each of them.
inline fn Marks.prune(
  self,
  row: [T; 64 * blocks],
  limit: T,
  ceiling: T,
  edit kept: [T; 64 * blocks],
) -> [u64; blocks] {
  var reach = [u64(0); blocks], cells = [T.infinity(); 64 * blocks]
  for block in 0..blocks {
    reach[block] = masks.bitmask_x64(k => @allows(row, block * 64 + k, limit, ceiling))
  }

  for k in 0..64 * blocks {
    cells[k] = if @allows(row, k, limit, ceiling) { row[k] } else { T.infinity() }
  }

  kept = cells
  reach
}

inline fn Marks.allows(self, row: [T; 64 * blocks], place: Place, limit: T, ceiling: T) -> Bool {
  (row[place] <= limit) & (row[place].plus(@tolls[place]) <= ceiling)
}
