// The Dreyfus-Wagner table. Each site in use has a bit, so a subset of sites is a bitmask. The cell
// in that row, in a place's column, is the cost of the cheapest network that connects the subset
// and the place.
//
// A row is filled when a hand first needs it, and later hands reuse it. A deck may have more sites
// than any table could cover, so when the bits run out, the table starts afresh.
import ./rows { Cell, Rows }
import ./trails { Place, Trails }

// Each further site doubles the memory and triples the time, and this many already take minutes.
pub const max_sites = 24

pub data TooManySites { count: Int }

type Subset = Size

pub type Table<T: Cell, lanes> {
  distances: Rows<T, lanes>,
  costs: Rows<T, lanes>,
  is_filled: List<Bool>,
  sites: List<Place>,  // sites[i] has bit i.
  shared_bits: Size,   // The table only grows past this for a single hand that needs more.
}

// Every network without a loop has to cost less than T's infinity.
pub fn Table.new(trails: Trails, shared_bits: Size) -> Table<T, lanes> {
  Table {
    distances: find_distances<T, lanes>(trails),
    costs: Rows<T, lanes>.new(trails.place_count),
    is_filled: [],
    sites: [],
    shared_bits,
  }
}

fn find_distances<T: Cell, lanes>(trails: Trails) -> Rows<T, lanes> {
  var distances = Rows<T, lanes>.new(trails.place_count)
  distances.grow_to(trails.place_count)
  for place in 0..trails.place_count { distances.set(place, place, T.from_cost(0)) }
  for segment in trails.segments {
    cost = min(T.from_cost(segment.cost), distances.get(segment.from, segment.to))
    distances.set(segment.from, segment.to, cost)
    distances.set(segment.to, segment.from, cost)
  }

  distances.close_paths()
  distances
}

// Returns the cost of the cheapest network that connects the sites, or none if there isn't one.
pub fn Table.cost(edit self, sites: [Place]) -> Int? {
  (subset, root) = try @solve(sites)
  @costs.get(subset, root).cost()
}

// Returns the row and the column of the sites' cost, or none if they can't be connected. The last
// site serves as the column, so it needs no bit, which saves two thirds of the work.
fn Table.solve(edit self, sites: [Place]) -> (Subset, Place)? {
  require sites.size >= 2

  root = sites[sites.size - 1]
  if sites.any(site => @distances.get(root, site) == T.infinity()) { return none }
  if sites.size > max_sites { fail TooManySites { count: sites.size } }
  subset = @assign_bits(sites[..sites.size - 1])
  @fill(subset)
  (subset, root)
}

fn Table.assign_bits(edit self, sites: [Place]) -> Subset {
  new_count = sites.count(site => not @sites.has(site))
  if new_count > 0 and @sites.size + new_count > @shared_bits {
    @sites.clear()
    @is_filled.clear()
  }

  var subset: Subset = 0
  for site in sites {
    bit = @sites.find(site) else @sites.size
    if bit == @sites.size { @sites.push(site) }
    subset |= 1 << bit
  }

  // A new bit is always the highest, so the rows that are already filled keep their positions.
  @costs.grow_to(1 << @sites.size)
  @is_filled.grow_to(1 << @sites.size, false)
  subset
}

// If a row is filled, so are the rows of all of its subsets.
fn Table.fill(edit self, subset: Subset) {
  if @is_filled[subset] { return }

  if subset.is_power_of_two() {
    @costs.copy_row(subset, @distances, @sites[subset.trailing_zeros()])
  } else {
    var bits = subset
    while bits != 0 {
      higher = bits & (bits - 1)
      smaller = subset ^ bits ^ higher
      if not @is_filled[smaller] { @fill(smaller) }
      bits = higher
    }

    @costs.join_parts(subset)
    @costs.walk_to_joins(subset, @distances)
  }

  @is_filled[subset] = true
}
