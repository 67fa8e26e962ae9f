// The plain Dreyfus-Wagner table. Each site in use has a bit, so a subset of sites is a bitmask.
// The cell in that row, in a place's column, is the cost of the cheapest network that connects the
// subset and the place.
//
// A row is filled when a hand first needs it, and later hands reuse it. A deck may have more sites
// than any table could cover, so when the bits run out, the table starts afresh.
import ./network { Network }
import ./rows { Cell, Distances, Rows, cap, is_exact }
import ./theory/bitsets { max_bits, members }
import ./theory/branches { Ideal }
import ./theory/capped
import ./theory/cheapest { lies_on, price, same_sites }
import ./theory/forest { fits }
import ./trails { Place, Segment, Trails }

// Each further site doubles the memory and triples the time, and this many already take minutes.
pub const max_sites = 24

// The table's own failure, which comes in the middle of pricing and knows nothing of cards. A user
// gets limit.stet's `TooLarge` instead, which names the hand and comes before any is priced. Each
// report is proved to refuse that way first, so main panics on this one: only a bug could cause it.
pub data TooManySites { count: Int }

pub spec fn has_too_many_sites(trails: Trails, sites: [Place]) -> Bool {
  sites.size > max_sites and price(trails, sites) is not none
}

type Subset = Size

pub type Table<T: Cell, lanes> {
  pub readonly trails: ProofOnly<Trails>,
  exits: List<List<Segment>>,  // by place
  distances: Distances<T, lanes>,
  costs: Rows<T, lanes>,
  is_filled: List<Bool>,
  sites: List<Place>,  // sites[i] has bit i.

  // The table only grows past this for a single hand that needs more.
  pub readonly shared_bits: Size,
}
  claim every leading in @exits { lies_on(@trails, leading) }
  claim fits(@trails, cap<T>())
  claim @distances.are_of(@trails) and @costs.places == @trails.place_count
  claim @sites.size <= max_bits and @is_filled.size <= 1 << @sites.size
  claim every method { @trails == old @trails }

  // Whichever hand filled a row, it and the rows of its subsets hold the true prices.
  claim every subset, is_filled in @is_filled {
    if is_filled {
      has_exact_rows<T, lanes>(
        @costs,
        Ideal { trails: @trails, sites: @sites, cap: cap<T>() },
        subset,
      )
    }
  }

spec fn has_exact_rows<T: Cell, lanes>(costs: Rows<T, lanes>, ideal: Ideal, subset: Size) -> Bool {
  every part in 1..subset + 1 {
    if part & subset == part { is_exact<T, lanes>(costs.row(part), ideal, part) }
  }
}

spec fn keeps_exact_rows<T: Cell, lanes>(
  was: Rows<T, lanes>,
  now: Rows<T, lanes>,
  ideal: Ideal,
) -> Bool {
  every subset: Size {
    if is_exact<T, lanes>(was.row(subset), ideal, subset) {
      is_exact<T, lanes>(now.row(subset), ideal, subset)
    }
  }
}

spec fn Table.ideal(self) -> Ideal { Ideal { trails: @trails, sites: @sites, cap: cap<T>() } }

pub fn Table.new(trails: Trails, shared_bits: Size) -> Table<T, lanes> {
  proved require fits(trails, cap<T>())
  claim result.trails == trails

  Table {
    trails: proof_only(trails),
    exits: trails.exits(),
    distances: Distances<T, lanes>.new(trails),
    costs: Rows<T, lanes>.new(trails.place_count),
    is_filled: [],
    sites: [],
    shared_bits,
  }
}

// Returns the cost of the cheapest network that connects the sites, or none if there isn't one.
pub fn Table.cost(edit self, sites: [Place]) -> Int? {
  claim if succeeds { result == price(@trails, sites) }
  claim fails == has_too_many_sites(@trails, sites)

  (subset, root) = try @solve(sites)
  @costs.get(subset, root).cost()
}

// Returns one of the cheapest networks that connect the sites, or none if there isn't one.
pub fn Table.network(edit self, sites: [Place]) -> Network? {
  claim if succeeds and result is some(found) {
    every site in sites { network.visits(found.start, found.segments, site) }
  }

  claim if succeeds and result is some(found) { lies_on(@trails, found.segments) }
  claim if succeeds { result?.cost == price(@trails, sites) }
  claim fails == has_too_many_sites(@trails, sites)

  (subset, root) = try @solve(sites)
  var route = List<Segment>()
  @trace(subset, root, edit route)
  found = Network.along(root, route, sites) else panic("a traced route reaches every site")
  if found.cost != @costs.get(subset, root).cost() { panic("a network costs what its cell says") }
  found
}

// Returns the row and the column of the sites' cost, or none if they can't be connected. The last
// site serves as the column, so it needs no bit, which saves two thirds of the work.
fn Table.solve(edit self, sites: [Place]) -> (Subset, Place)? {
  require sites.size >= 2
  claim if succeeds and result is none { price(@trails, sites) is none }
  claim if succeeds and result is some((subset, root)) {
    root < @trails.place_count
      and is_exact<T, lanes>(@costs.row(subset), @ideal(), subset)
      and price(@trails, sites) == @ideal().cell(subset, root)
  }

  claim fails == has_too_many_sites(@trails, sites)

  root = sites[sites.size - 1]
  proof forest.needs_every_path(@trails, sites, root, cap<T>())
  if sites.any(site => @distances.get(root, site) == T.infinity()) { return none }
  if sites.size > max_sites { fail TooManySites { count: sites.size } }
  subset = @assign_bits(sites[..sites.size - 1])
  @fill(subset)
  proof {
    branches.cell_is_of(@ideal(), subset, root, sites)
    capped.stops_at_cap(@trails, sites, cap<T>())
    forest.price_fits(@trails, sites, cap<T>())
  }

  (subset, root)
}

fn Table.assign_bits(edit self, sites: [Place]) -> Subset {
  claim (sites.is_empty() or result > 0) and result < @is_filled.size
  claim same_sites(members(@sites, result), sites)

  new_count = sites.count(site => not @sites.has(site))
  if new_count > 0 and @sites.size + new_count > @shared_bits {
    @sites.clear()
    @is_filled.clear()
  }

  spec kept = @sites
  var subset: Subset = 0
  for at, site in sites {
    invariant if @sites.size <= max_bits {
      (at == 0 or subset > 0)
        and subset < 1 << @sites.size
        and same_sites(members(@sites, subset), sites[..at])
    }

    bit = @sites.find(site) else @sites.size
    proof if bit < max_bits and @sites.size <= max_bits {
      bitsets.adds_a_bit(subset, bit)
      bitsets.stays_small(subset, bit, max(@sites.size, bit + 1))
      bitsets.small_has_no_high_bits(subset, @sites.size)
    }

    if bit == @sites.size { @sites.push(site) }
    subset |= 1 << bit
  }

  // A new bit is always the highest, so the rows that are already filled keep their positions.
  @costs.grow_to(1 << @sites.size)
  @is_filled.grow_to(1 << @sites.size, false)
  proof branches.later_sites_change_nothing(
    Ideal { trails: @trails, sites: kept, cap: cap<T>() },
    @sites,
  )
  subset
}

// If a row is filled, so are the rows of all of its subsets.
fn Table.fill(edit self, subset: Subset) {
  proved require subset > 0
  claim @sites == old @sites and @is_filled.size == old @is_filled.size
  claim subset < @is_filled.size and @is_filled[subset]
  claim keeps_exact_rows<T, lanes>(old @costs, @costs, @ideal())

  if @is_filled[subset] { return }

  if subset.is_power_of_two() {
    proof branches.one_site_needs_a_path(@ideal(), subset.trailing_zeros())
    @costs.fill_single(subset, @sites[subset.trailing_zeros()], @distances, proof_only(@ideal()))
  } else {
    var bits = subset
    while bits != 0 {
      invariant every part in 1..subset {
        if part & subset == part and part | bits != subset {
          is_exact<T, lanes>(@costs.row(part), @ideal(), part)
        }
      }

      higher = bits & (bits - 1)
      smaller = subset ^ bits ^ higher
      if not @is_filled[smaller] { @fill(smaller) }
      prove every part in 1..subset {
        if part & subset == part and part | higher != subset and part | bits == subset {
          part & smaller == part and part <= smaller
        }
      }

      bits = higher
    }

    @costs.fill_from_parts(subset, @distances, proof_only(@ideal()))
  }

  @is_filled[subset] = true
}

// Adds the segments behind a filled cell to the route, from the place outward. The table stores no
// choices, which keeps it narrow, so they're found again from the costs.
fn Table.trace(self, subset: Subset, place: Place, edit route: List<Segment>) {
  proved require lies_on(@trails, route)
  claim lies_on(@trails, route)

  var seen: List<Place> = [place]
  if not @trace_walk(subset, place, edit seen, edit route) { panic("every cell has a source") }
}

// Walks downhill in the subset's row, to its only site or to where its parts join. Free segments
// are level, so they can lead in a circle or to a dead end, and then this returns false.
fn Table.trace_walk(
  self,
  subset: Subset,
  place: Place,
  edit seen: List<Place>,
  edit route: List<Segment>,
) -> Bool {
  proved require lies_on(@trails, route)
  claim lies_on(@trails, route)

  if subset.is_power_of_two() and @sites[subset.trailing_zeros()] == place { return true }
  if @find_split(subset, place) is some(part) {
    @trace(part, place, edit route)
    @trace(subset ^ part, place, edit route)
    return true
  }

  for segment in @exits[place] {
    next = segment.other_end(place)
    through = @costs.get(subset, next).plus(T.from_cost(segment.cost))
    if through != @costs.get(subset, place) or seen.has(next) { continue }
    seen.push(next)
    route.push(segment)
    if @trace_walk(subset, next, edit seen, edit route) { return true }
    route.pop()
  }

  false
}

// Returns one part of a split whose parts join at the place for just the cell's cost.
fn Table.find_split(self, subset: Subset, place: Place) -> Subset? {
  whole = @costs.get(subset, place)
  movable = subset & (subset - 1)
  var part = movable
  while part != 0 {
    if @costs.get(part, place).plus(@costs.get(subset ^ part, place)) == whole { return part }
    part = (part - 1) & movable
  }

  none
}
