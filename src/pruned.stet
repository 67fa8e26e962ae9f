// The Dreyfus-Wagner table of subsets.stet, with only the cells that a cheapest network could use.
// On a board that's some 40 rows of a hand's 500, and a few places in each.
//
// A cell stands for a branch, which joins a subset of the sites to the rest of a network at a
// place. Three rules drop cells, by making them infinite. Among a hand's cheapest networks, one
// with the fewest paths that end away from a site keeps to all three.
// 1. A branch costs no more than joining its subset to some other site, or we'd do that instead.
// 2. Nor does it cost more than its subset's ceiling (lineup.stet). Away from a site it costs less,
//    since paths from site to site would otherwise do as well. So such a place has a toll of 1.
// 3. Branches that meet at a site are joined to that site first, and only then to each other.
//
// A subset gets a row only if two of its parts both have a cell at some place.
import masks
import ./atlas { Block, Path, max_places, shortest, unreachable }
import ./ledger { Ledger, Subset }
import ./lineup { Lineup, are_ceilings, are_different, max_lineup_size }
import ./networks { Networks }
import ./rows { Cell, cap }
import ./theory/bitsets { holds }
import ./theory/branches { Fork }
import ./theory/needs { Task }
import ./theory/paths { is_network, with_path }
import ./trails { Place, Trails }

part proofs/pruned, proofs/trace

// The lists are indexed by bitmask. Until a row is finished, it has the cost of joining two parts
// at each place. Rows that aren't in use are infinite.
pub type Pruned<T: Cell, blocks> {
  rows: List<[T; 64 * blocks]>,
  last_splits: List<u16>,
  ceilings: List<Block<T>>,
  scratch: List<Block<T>>,
  ledger: Box<Ledger<blocks>>,
  whole: Subset,
}

pub fn Pruned.new() -> Pruned<T, blocks> {
  claim result.is_tidy()

  ledger = Ledger<blocks>.new()
  Pruned { rows: [], last_splits: [], ceilings: [], scratch: [], ledger, whole: 0 }
}

// Returns the cost of the cheapest network that connects the sites with bits and the place. It's
// exact unless it's infinite, and then the true cost is at least infinity less one.
pub inline fn Pruned.cost(self, place: Place) -> T {
  claim result.exact() == @whole_cell(place)

  @rows[@whole][place]
}

pub spec fn Pruned.whole_cell(self, place: Place) -> Int { @cell(@whole, place) }

spec fn Pruned.cell(self, subset: Size, place: Place) -> Int {
  if subset < @rows.size and place < 64 * blocks { @rows[subset][place].exact() } else { cap<T>() }
}

// Adds a row of `cost` for every place, in which `unreachable` stands for infinity.
pub simd fn Pruned.add_costs(self, edit costs: List<Block<u16>>) {
  spec start = old costs.size
  claim costs.size == start + blocks and costs[..start] == old costs
  claim every place in 0..64 * blocks {
    costs[start + place / 64][place % 64]
      == if @whole_cell(place) == cap<T>() { Int(unreachable) } else { @whole_cell(place) }
  }

  for block in 0..blocks {
    invariant costs.size == old costs.size + block and costs[..old costs.size] == old costs

    var cells = [u16(0); 64]
    for k in 0..64 {
      cost = @cost(block * 64 + k)
      cells[k] = if cost == T.infinity() { unreachable } else { u16(cost.cost()) }
    }

    costs.push(cells)
  }
}

// Fills the table for the first `bits` sites, which have to be connected. If that's all of the
// sites, `cost` is good for any place. If the root is left out, which is quicker, it's good only
// for the root. After a failure, the table can't be used again.
pub simd fn Pruned.fill(
  edit self,
  distances: [Block<T>],
  lineup: Lineup,
  bits: Size,
  trails: ProofOnly<Trails>,
) {
  spec task = Task { trails, line: lineup, bits, cap: cap<T>() }
  require distances.size == 64 * blocks * blocks, lineup.size - 1 <= bits <= lineup.size
  proved require @is_tidy(), lineup.is_on(trails), cap<T>() <= unreachable
  proved require trails.place_count <= 64 * blocks <= max_places,
    are_distances<T, blocks>(distances, trails)
  claim if succeeds { @is_tidy() and @has_prices(task) and @can_trace(task) }

  if 1 << bits > @rows.size { @make_room(1 << bits) }
  @whole = u16((1 << bits) - 1)
  edit ledger = @ledger.value
  edit rows = @rows[..]
  edit last_splits = @last_splits[..rows.size]
  for at, subset in ledger.finished() {
    invariant every other in 0..rows.size {
      is_unused<T>(rows[other], last_splits[other])
        or any later in at..ledger.count { ledger.listed()[later] == other }
    }

    rows[subset] = [T.infinity(); 64 * blocks]
    last_splits[subset] = 0
  }

  ledger.restart(bits)
  marks = Marks<T, blocks>.new(lineup, bits, trails)
  lineup.fill_ceilings<T>(bits, edit @ceilings, edit @scratch)
  ceilings = @ceilings[..]
  var level_ends = [Size(0); max_lineup_size + 1]
  proof starts_in_order<T, blocks>(rows, last_splits, ledger, marks.task)
  for level in 1..bits + 1 {
    // The lower levels have every needed cell, and the higher ones have every needed join of those.
    invariant is_booked<T, blocks>(rows, last_splits, ledger, marks.task)
      and is_finished<T, blocks>(rows, ledger, marks.task, level - 1)
      and has_joins<T, blocks>(rows, marks.task, level - 1, level - 1)
    invariant is_chained(last_splits, ledger, ledger.split_count)
    invariant ends_levels(level_ends, ledger.listed(), level - 1)

    start = ledger.count

    // The single sites get a loop of their own, which keeps the other one tight.
    if level == 1 {
      marks.finish_level(
        edit rows,
        edit ledger,
        1,
        lineup,
        ceilings,
        distances,
        proof_only(last_splits),
      )
    } else {
      marks.finish_level(
        edit rows,
        edit ledger,
        level,
        lineup,
        ceilings,
        distances,
        proof_only(last_splits),
      )
    }

    level_ends[level] = ledger.count
    first_split = ledger.split_count
    ledger.find_splits(start, level_ends[min(level, bits - level)])
    proof finds_needed_splits<T, blocks>(rows, ledger, marks.task, level, level_ends, first_split)
    join_splits<T, blocks>(edit rows, edit last_splits, edit ledger, first_split, level, marks.task)
  }

  proof ends_with_prices<T, blocks>(rows, last_splits, ledger, marks.task)
}

// Finishes the row of each subset that waits at the level.
inline fn Marks.finish_level(
  self,
  edit rows: [[T; 64 * blocks]],
  edit ledger: Ledger<blocks>,
  level: Size,
  lineup: Lineup,
  ceilings: [Block<T>],
  distances: [Block<T>],
  last_splits: ProofOnly<List<u16>>,
) {
  proved require @are_ready(), lineup == @task.line, 1 <= level <= @task.bits
  proved require are_ceilings<T>(ceilings, lineup, @task.bits),
    are_distances<T, blocks>(distances, @task.trails)
  proved require is_booked<T, blocks>(rows, last_splits, ledger, @task)
  proved require is_finished<T, blocks>(rows, ledger, @task, level - 1),
    has_joins<T, blocks>(rows, @task, level - 1, level - 1)
  claim if succeeds {
    is_booked<T, blocks>(rows, last_splits, ledger, @task)
      and is_finished<T, blocks>(rows, ledger, @task, level)
      and has_joins<T, blocks>(rows, @task, level, level - 1)
      and ledger.keeps_splits_of(old ledger)
      and ledger.listed() == (old ledger).listed() + ledger.arrivals(level)
      and (every subset in ledger.arrivals(level) { bitsets.level(subset) == level })
  }

  spec arrivals = ledger.arrivals(level)
  proof needed_subsets_arrive<T, blocks>(rows, last_splits, ledger, @task, level)
  start = ledger.count
  for i in 0..ledger.open_level(level) {
    invariant ledger.listed() == (old ledger).listed() + arrivals[..i]
      and ledger.keeps_splits_of(old ledger)
    invariant are_sound<T, blocks>(rows, @task)
      and has_final_rows<T, blocks>(rows, ledger, @task, level)
    invariant every other in 0..rows.size {
      rows[other] == (old rows)[other] or any earlier in 0..i { arrivals[earlier] == other }
    }

    subset = ledger.arrival(level, i)
    prove rows[subset] == (old rows)[subset] and not ledger.listed().has(subset)
    ceiling = ceilings[subset / 64][subset % 64]
    reach = if level == 1 {
      @finish_single(edit rows[subset], subset, lineup, ceiling, distances)
    } else {
      @finish_joins(edit rows[subset], subset, ceiling, distances)
    }

    ledger.finish(start + i, subset, reach)
  }
}

// Joins the two parts of each split from `first` on, at every place.
inline fn join_splits<T: Cell, blocks>(
  edit rows: [[T; 64 * blocks]],
  edit last_splits: [u16],
  edit ledger: Ledger<blocks>,
  first: Int,
  level: Size,
  task: ProofOnly<Task>,
) {
  proved require task.is_valid(),
    task.cap == cap<T>(),
    task.trails.place_count <= 64 * blocks,
    1 <= first <= ledger.split_count
  proved require is_booked<T, blocks>(rows, last_splits, ledger, task),
    is_finished<T, blocks>(rows, ledger, task, level)
  proved require has_joins<T, blocks>(rows, task, level, level - 1),
    has_needed_splits(ledger, task, level, first)
  proved require is_chained(last_splits, ledger, first)
  claim if succeeds {
    is_booked<T, blocks>(rows, last_splits, ledger, task)
      and is_chained(last_splits, ledger, ledger.split_count)
      and is_finished<T, blocks>(rows, ledger, task, level)
      and has_joins<T, blocks>(rows, task, level, level)
  }

  for split in first..ledger.split_count {
    invariant only_lowers<T, blocks>(old rows, rows, level)

    // The row of each split so far is no dearer than its two parts together.
    invariant every earlier in first..split {
      is_joined<T, blocks>(old rows, rows, ledger.parts_of(earlier))
    }

    (one, other) = ledger.parts(split)
    whole = one | other
    proof joins_are_sound<T, blocks>(rows, task, one, other, level)
    var joins = rows[whole]
    for k in 0..64 * blocks { joins[k] = min(joins[k], rows[one][k].plus(rows[other][k])) }
    rows[whole] = joins
    ledger.link(split, whole, last_splits[whole])
    last_splits[whole] = u16(split)
  }

  proof has_every_join<T, blocks>(old rows, rows, old ledger, task, level, first)
}

fn Pruned.make_room(edit self, size: Size) {
  proved require @is_tidy(), size <= 1 << max_lineup_size
  claim @is_tidy() and @rows.size >= size

  @rows.grow_to(size, [T.infinity(); 64 * blocks])
  @last_splits.grow_to(size, 0)
  @ceilings.grow_to(size.ceil_div(64), [T.infinity(); 64])
  @scratch.grow_to(size.ceil_div(64), [T.infinity(); 64])
}

// A subset's branch, and the place where it ends.
data Branch { subset: Subset, end: u8 }

// Adds a cheapest network for the lineup that was filled last, whose cost is finite.
pub simd fn Pruned.trace(
  self,
  distances: [Block<T>],
  lineup: Lineup,
  edit networks: Networks,
  task: ProofOnly<Task>,
) {
  proved require task.is_valid(), task.line == lineup, task.cap == cap<T>(), @can_trace(task)
  proved require task.trails.place_count <= 64 * blocks,
    are_distances<T, blocks>(distances, task.trails)
  proved require @whole_cell(lineup.root()) == task.price(), task.price() < task.cap

  // The paths reach every site, and add up to just the price.
  claim networks.follow(old networks) and networks.costs[old networks.costs.size] == task.price()
  claim is_network(
    task.trails,
    networks.paths_at(old networks.costs.size),
    lineup.listed(),
    task.price(),
  )

  cost = u16(@cost(Size(lineup.root())).cost())
  if @whole == 1 {
    return networks.add(cost, [Path { from: lineup.sites[0], to: lineup.root() }])
  }

  // The branches with several sites that are still to trace are `open[next..count]`.
  var open = [Branch { subset: @whole, end: lineup.root() }; max_lineup_size + 1]
  var next = 0
  var count = 1
  var found = [Path { from: 0, to: 0 }; 2 * max_lineup_size], found_count = 0
  proof starts_tracing<T, blocks>(self, task)
  while next < count {
    // The paths and the open branches have every site, and together cost no more than the price.
    invariant 0 <= next <= count <= open.size
      and 0 <= found_count <= found.size
      and @is_tracing(task, found[..found_count], open[next..count])

    branch = open[next]
    (one, other, fork) = @find_fork(distances, branch.subset, Size(branch.end))
    parts = [Branch { subset: one, end: fork }, Branch { subset: other, end: fork }]
    proof traces_a_fork<T, blocks>(self, task, found[..found_count], open[next..count], parts)
    add_path(edit found, edit found_count, branch.end, fork, true)
    next += 1
    for i, part in parts {
      invariant @is_tracing(task, found[..found_count], parts[i..] + open[next..count])

      site = lineup.sites[part.subset.trailing_zeros()]
      is_single = part.subset.count_ones() == 1
      spec others = parts[i + 1..] + open[next..count]
      proof traces_a_part<T, blocks>(self, task, found[..found_count], part, others)
      add_path(edit found, edit found_count, fork, site, is_single)
      open[count] = part
      count += Int(not is_single)
      prove parts[i + 1..] + open[next..count] == if is_single { others } else { others + [part] }
    }
  }

  proof ends_with_a_network<T, blocks>(self, task, found[..found_count])
  networks.add(cost, found[..found_count])
}

// It always writes, and then counts the path only if it's wanted and leads somewhere. That saves a
// branch that's hard to predict.
inline fn add_path(
  edit paths: [Path; 2 * max_lineup_size],
  edit count: Int,
  from: u8,
  to: u8,
  is_wanted: Bool,
) {
  claim 0 <= old count <= count <= paths.size
  claim paths[..count]
    == if is_wanted {
      with_path((old paths)[..old count], from, to)
    } else {
      (old paths)[..old count]
    }

  paths[count] = Path { from, to }
  count += Int(is_wanted & (from != to))
}

// Returns the two parts behind a cell, and the place where they join.
inline fn Pruned.find_fork(
  self,
  distances: [Block<T>],
  subset: Subset,
  end: Place,
) -> (Subset, Subset, u8) {
  proved require is_chained(@last_splits, @ledger.value, @ledger.value.split_count)
  claim bitsets.splits(subset, result.0, result.1) and result.2 < 64 * blocks
  claim 0 <= (end + 1) * blocks <= distances.size
  claim @cell(subset, end) == min(
    @cell(result.0, result.2)
      + @cell(result.1, result.2)
      + distances[end * blocks + result.2 / 64][result.2 % 64].exact(),
    Int(cap<T>()),
  )

  cost = @rows[subset][end]
  walks = row_of<T, blocks>(distances, end)
  var split = Size(@last_splits[subset])
  while split != 0 {
    invariant @ledger.value.leads_to_parts(split, subset, @ledger.value.split_count)

    (one, other) = @ledger.parts(split)
    for block in 0..blocks {
      at = block * 64
      forks = masks.bitmask_x64(k => {
        @rows[one][at + k].plus(@rows[other][at + k]).plus(walks[at + k]) == cost
      })

      if forks != 0 { return (one, other, u8(at + masks.first_set_bit(forks))) }
    }

    split = @ledger.previous_split(split)
  }

  panic("every cell has a source")
}

inline fn row_of<T: Cell, blocks>(distances: [Block<T>], place: Place) -> [T; 64 * blocks] {
  claim 0 <= (place + 1) * blocks <= distances.size
  claim every to in 0..64 * blocks { result[to] == distances[place * blocks + to / 64][to % 64] }

  var row = [T.infinity(); 64 * blocks]
  for block in 0..blocks {
    invariant place * blocks + block <= distances.size or block == 0

    cells = distances[place * blocks + block]
    for k in 0..64 { row[block * 64 + k] = cells[k] }
  }

  row
}

// Where a hand's sites are, by place. `with_bits` has a bit for the place of each site but the
// root.
type Marks<T: Cell, blocks> {
  site_bits: [Subset; 64 * blocks],
  tolls: [T; 64 * blocks],
  with_bits: [u64; blocks],
  task: ProofOnly<Task>,
}

inline fn Marks.new(lineup: Lineup, bits: Size, trails: ProofOnly<Trails>) -> Marks<T, blocks> {
  spec task = Task { trails, line: lineup, bits, cap: cap<T>() }
  claim result.task == task
  claim if task.is_valid() and trails.place_count <= 64 * blocks { result.are_ready() }

  var marks = Marks<T, blocks> {
    site_bits: [0; 64 * blocks],
    tolls: [T.from_cost(1); 64 * blocks],
    with_bits: [0; blocks],
    task: proof_only(Task { trails, line: lineup, bits, cap: cap<T>() }),
  }

  for bit in 0..lineup.size {
    invariant not lineup.is_on(trails) or marks.show(bit)

    site = Size(lineup.sites[bit])
    marks.site_bits[site] = u16(1) << bit
    marks.tolls[site] = T.from_cost(0)
    marks.with_bits[site / 64] |= u64(Int(bit < bits)) << (site % 64)
  }

  marks
}

// These are the cheapest paths on the map, in cells that may be narrower than the atlas's.
pub spec fn are_distances<T: Cell, blocks>(distances: [Block<T>], trails: Trails) -> Bool {
  distances.size == 64 * blocks * blocks and every from in 0..64 * blocks {
    every to in 0..64 * blocks {
      distances[from * blocks + to / 64][to % 64].exact()
        == if from < trails.place_count {
          min(shortest(trails, from, to), Int(cap<T>()))
        } else {
          Int(cap<T>())
        }
    }
  }
}

// Fills the row of a subset that has just one site, and returns its reach.
inline fn Marks.finish_single(
  self,
  edit row: [T; 64 * blocks],
  subset: Subset,
  lineup: Lineup,
  ceiling: T,
  distances: [Block<T>],
) -> [u64; blocks] {
  proved require @can_finish(subset, ceiling, distances),
    lineup == @task.line,
    bitsets.level(subset) == 1
  claim is_sound(row, @task, subset)
    and is_complete(row, @task, subset)
    and covers_needs(result, @task, subset)

  bit = subset.trailing_zeros()
  proof {
    prove subset == 1 << bit and bit < lineup.size
    branches.one_site_needs_a_path(@task.real(), bit)
    read_marks<T, blocks>(self, subset)
    needs.cells_are_kept(@task, subset)
  }

  paths = row_of<T, blocks>(distances, Size(lineup.sites[bit]))
  @prune(paths, ceiling, ceiling, edit row)
}

// Turns a larger subset's joins into its row, and returns its reach.
inline fn Marks.finish_joins(
  self,
  edit row: [T; 64 * blocks],
  subset: Subset,
  ceiling: T,
  distances: [Block<T>],
) -> [u64; blocks] {
  proved require @can_finish(subset, ceiling, distances),
    bitsets.level(subset) > 1,
    is_sound(row, @task, subset)
  proved require every place: Place {
    has_join(row, @task, subset, place, bitsets.level(subset) - 1)
  }

  claim is_sound(row, @task, subset)
    and is_complete(row, @task, subset)
    and covers_needs(result, @task, subset)

  walked = @walk(row, subset, ceiling, distances)
  proof {
    bitsets.level_counts_sites(subset)
    read_marks<T, blocks>(self, subset)
    needs.cells_are_kept(@task, subset)
    prove every place in 0..64 * blocks {
      if @task.needs(subset, place) { walked[place].exact() <= @task.real().cell(subset, place) }
    } by {
      fork = @task.source(subset, place)
      bitsets.levels_add_up(subset, fork.one, fork.other)
      prove @may_fork(row, subset, ceiling, fork.place)
    }
  }

  @prune(walked, @least_outside(walked, subset), ceiling, edit row)
}

// Lets each place walk to whichever join is cheapest for it, of those that rules 2 and 3 allow.
inline fn Marks.walk(
  self,
  joins: [T; 64 * blocks],
  subset: Subset,
  ceiling: T,
  distances: [Block<T>],
) -> [T; 64 * blocks] {
  proved require @can_finish(subset, ceiling, distances), is_sound(joins, @task, subset)
  claim is_sound(result, @task, subset)
  claim every fork in 0..64 * blocks {
    if @may_fork(joins, subset, ceiling, fork) {
      walks_from(result, joins[fork], @task.trails, fork)
    }
  }

  var row = [T.infinity(); 64 * blocks]
  for block in 0..blocks {
    invariant is_sound(row, @task, subset)
    invariant every fork in 0..64 * block {
      if @may_fork(joins, subset, ceiling, fork) {
        walks_from(row, joins[fork], @task.trails, fork)
      }
    }

    at = block * 64
    barred = masks.bitmask_x64(k => @site_bits[at + k] & ~subset != 0) & @with_bits[block]
    var forks = masks.bitmask_x64(k => joins[at + k].plus(@tolls[at + k]) <= ceiling) & ~barred

    prove every k in 0..64 {
      if @may_fork(joins, subset, ceiling, at + k) { has_bit(forks, k) }
    }

    // Taking four at a time saves a branch that's hard to predict. When the forks run out, the
    // block's first place stands in, and its join is as real as any other.
    loop {
      invariant is_sound(row, @task, subset)
      invariant every fork in 0..at + 64 {
        if @may_fork(joins, subset, ceiling, fork) and not has_bit(forks, fork - at) {
          walks_from(row, joins[fork], @task.trails, fork)
        }
      }

      for _ in 0..4 {
        invariant is_sound(row, @task, subset)
        invariant every fork in 0..at + 64 {
          if @may_fork(joins, subset, ceiling, fork) and not has_bit(forks, fork - at) {
            walks_from(row, joins[fork], @task.trails, fork)
          }
        }

        fork = at + masks.first_set_bit(forks) % 64
        forks = masks.clear_first_set_bit(forks)
        join = joins[fork]
        walks = row_of<T, blocks>(distances, fork)
        prove every k in 0..64 * blocks {
          join.plus(walks[k]).exact() >= min(@task.real().cell(subset, k), Int(@task.cap))
        } by {
          branches.a_branch_can_walk(@task.real(), subset, fork, k)
        }

        for k in 0..64 * blocks { row[k] = min(row[k], join.plus(walks[k])) }
      }

      if forks == 0 { break }
    }
  }

  row
}

// Returns the least that it costs to join the subset to another site.
inline fn Marks.least_outside(self, row: [T; 64 * blocks], subset: Subset) -> T {
  claim result == T.infinity()
    or any k in 0..64 * blocks { @site_bits[k] & ~subset != 0 and result == row[k] }

  var least = T.infinity()
  for k in 0..64 * blocks {
    least = min(least, if @site_bits[k] & ~subset != 0 { row[k] } else { T.infinity() })
  }

  least
}

// Keeps the cells that rules 1 and 2 allow, and returns a bit for each of them.
inline fn Marks.prune(
  self,
  row: [T; 64 * blocks],
  limit: T,
  ceiling: T,
  edit kept: [T; 64 * blocks],
) -> [u64; blocks] {
  claim every k in 0..64 * blocks {
    is_kept = @allows(row, k, limit, ceiling)
    has_bit(result[k / 64], k % 64) == is_kept
      and kept[k] == if is_kept { row[k] } else { T.infinity() }
  }

  var reach = [u64(0); blocks], cells = [T.infinity(); 64 * blocks]
  for block in 0..blocks {
    invariant every k in 0..64 * block {
      has_bit(reach[k / 64], k % 64) == @allows(row, k, limit, ceiling)
    }

    reach[block] = masks.bitmask_x64(k => @allows(row, block * 64 + k, limit, ceiling))
  }

  for k in 0..64 * blocks {
    cells[k] = if @allows(row, k, limit, ceiling) { row[k] } else { T.infinity() }
  }

  kept = cells
  reach
}

inline fn Marks.allows(self, row: [T; 64 * blocks], place: Place, limit: T, ceiling: T) -> Bool {
  (row[place] <= limit) & (row[place].plus(@tolls[place]) <= ceiling)
}

// Between hands, only the rows that the ledger lists are in use.
pub spec fn Pruned.is_tidy(self) -> Bool {
  @rows.size == @last_splits.size <= 1 << max_lineup_size and every subset in 0..@rows.size {
    is_unused<T>(@rows[subset], @last_splits[subset]) or @ledger.value.listed().has(u16(subset))
  }
}

// Each cell of the whole's row is its true price, or else is infinite because that's too large.
pub spec fn Pruned.has_prices(self, task: Task) -> Bool {
  @whole == task.whole() and @whole < @rows.size and gives_prices<T>(@rows[@whole], task)
}

spec fn gives_prices<T: Cell>(row: [T], task: Task) -> Bool {
  every end, cell in row {
    if task.is_asked(end) {
      is_price_or_too_large(cell.exact(), task.real().cell(task.whole(), end), task.cap)
    }
  }
}

pub spec fn is_price_or_too_large(cell: Int, price: Int, cap: Int) -> Bool {
  if cell == cap { price >= cap - 1 } else { cell == price }
}

// No cell is too low, and each subset leads to its own splits.
pub spec fn Pruned.can_trace(self, task: Task) -> Bool {
  @whole == task.whole()
    and are_sound<T, blocks>(@rows, task)
    and is_chained(@last_splits, @ledger.value, @ledger.value.split_count)
}
