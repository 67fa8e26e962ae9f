// The Dreyfus-Wagner table. Each site in use has a bit, so a subset of sites is a bitmask. The cell
// in that row, in a place's column, is the cost of the cheapest network that connects the subset
// and the place.
//
// A row is filled when a hand first needs it, and later hands reuse it. A deck may have more sites
// than any table could cover, so when the bits run out, the table starts afresh.
import ./cheapest { lies_on }
import ./forest { fits }
import ./network { Network }
import ./rows { Cell, Distances, Rows, cap }
import ./trails { Place, Segment, Trails }

// Each further site doubles the memory and triples the time, and this many already take minutes.
pub const max_sites = 24

pub data TooManySites { count: Int }

type Subset = Size

pub type Table<T: Cell, lanes> {
  pub readonly trails: ProofOnly<Trails>,
  exits: List<List<Segment>>,  // by place
  distances: Distances<T, lanes>,
  costs: Rows<T, lanes>,
  is_filled: List<Bool>,
  sites: List<Place>,  // sites[i] has bit i.
  shared_bits: Size,   // The table only grows past this for a single hand that needs more.
}
  claim every leading in @exits { lies_on(@trails, leading) }
  claim fits(@trails, cap<T>())
  claim every method { @trails == old @trails }

pub fn Table.new(trails: Trails, shared_bits: Size) -> Table<T, lanes> {
  proved require fits(trails, cap<T>())
  claim result.trails == trails

  Table {
    trails: proof_only(trails),
    exits: trails.exits(),
    distances: Distances<T, lanes>.new(trails),
    costs: Rows<T, lanes>.new(trails.place_count),
    is_filled: [],
    sites: [],
    shared_bits,
  }
}

// Returns the cost of the cheapest network that connects the sites, or none if there isn't one.
pub fn Table.cost(edit self, sites: [Place]) -> Int? {
  (subset, root) = try @solve(sites)
  @costs.get(subset, root).cost()
}

// Returns one of the cheapest networks that connect the sites, or none if there isn't one.
pub fn Table.network(edit self, sites: [Place]) -> Network? {
  claim if succeeds and result is some(found) {
    every site in sites { network.visits(found.start, found.segments, site) }
  }

  claim if succeeds and result is some(found) { lies_on(@trails, found.segments) }

  (subset, root) = try @solve(sites)
  var route = List<Segment>()
  @trace(subset, root, edit route)
  found = Network.along(root, route, sites) else panic("a traced route reaches every site")
  if found.cost != @costs.get(subset, root).cost() { panic("a network costs what its cell says") }
  found
}

// Returns the row and the column of the sites' cost, or none if they can't be connected. The last
// site serves as the column, so it needs no bit, which saves two thirds of the work.
fn Table.solve(edit self, sites: [Place]) -> (Subset, Place)? {
  require sites.size >= 2

  root = sites[sites.size - 1]
  if sites.any(site => @distances.get(root, site) == T.infinity()) { return none }
  if sites.size > max_sites { fail TooManySites { count: sites.size } }
  subset = @assign_bits(sites[..sites.size - 1])
  @fill(subset)
  (subset, root)
}

fn Table.assign_bits(edit self, sites: [Place]) -> Subset {
  new_count = sites.count(site => not @sites.has(site))
  if new_count > 0 and @sites.size + new_count > @shared_bits {
    @sites.clear()
    @is_filled.clear()
  }

  var subset: Subset = 0
  for site in sites {
    bit = @sites.find(site) else @sites.size
    if bit == @sites.size { @sites.push(site) }
    subset |= 1 << bit
  }

  // A new bit is always the highest, so the rows that are already filled keep their positions.
  @costs.grow_to(1 << @sites.size)
  @is_filled.grow_to(1 << @sites.size, false)
  subset
}

// If a row is filled, so are the rows of all of its subsets.
fn Table.fill(edit self, subset: Subset) {
  if @is_filled[subset] { return }

  if subset.is_power_of_two() {
    @costs.fill_single(subset, @sites[subset.trailing_zeros()], @distances)
  } else {
    var bits = subset
    while bits != 0 {
      higher = bits & (bits - 1)
      smaller = subset ^ bits ^ higher
      if not @is_filled[smaller] { @fill(smaller) }
      bits = higher
    }

    @costs.fill_from_parts(subset, @distances)
  }

  @is_filled[subset] = true
}

// Adds the segments behind a filled cell to the route, from the place outward. The table stores no
// choices, which keeps it narrow, so they're found again from the costs.
fn Table.trace(self, subset: Subset, place: Place, edit route: List<Segment>) {
  proved require lies_on(@trails, route)
  claim lies_on(@trails, route)

  var seen: List<Place> = [place]
  if not @trace_walk(subset, place, edit seen, edit route) { panic("every cell has a source") }
}

// Walks downhill in the subset's row, to its only site or to where its parts join. Free segments
// are level, so they can lead in a circle or to a dead end, and then this returns false.
fn Table.trace_walk(
  self,
  subset: Subset,
  place: Place,
  edit seen: List<Place>,
  edit route: List<Segment>,
) -> Bool {
  proved require lies_on(@trails, route)
  claim lies_on(@trails, route)

  if subset.is_power_of_two() and @sites[subset.trailing_zeros()] == place { return true }
  if @find_split(subset, place) is some(part) {
    @trace(part, place, edit route)
    @trace(subset ^ part, place, edit route)
    return true
  }

  for segment in @exits[place] {
    next = segment.other_end(place)
    through = @costs.get(subset, next).plus(T.from_cost(segment.cost))
    if through != @costs.get(subset, place) or seen.has(next) { continue }
    seen.push(next)
    route.push(segment)
    if @trace_walk(subset, next, edit seen, edit route) { return true }
    route.pop()
  }

  false
}

// Returns one part of a split whose parts join at the place for just the cell's cost.
fn Table.find_split(self, subset: Subset, place: Place) -> Subset? {
  whole = @costs.get(subset, place)
  movable = subset & (subset - 1)
  var part = movable
  while part != 0 {
    if @costs.get(part, place).plus(@costs.get(subset ^ part, place)) == whole { return part }
    part = (part - 1) & movable
  }

  none
}
