// A table whose cells are the narrowest integers that the map's costs allow. Halving their width
// halves the memory and about doubles the speed.
import ./game { Card }
import ./hands { sites_on }
import ./network { Network }
import ./roster { Roster }
import ./subsets { Table, has_too_many_sites }
import ./theory/cheapest { lies_on, price }
import ./theory/counting
import ./theory/forest { fits }
import ./theory/pieces { connects }
import ./trails { Place, Trails }

pub type Pricer =
  | bits8(Table<u8, 64>)
  | bits16(Table<u16, 32>)
  | bits32(Table<u32, 16>)
  | bits64(Table<u64, 8>)

// The map that it prices.
pub spec fn Pricer.trails(self) -> Trails {
  match self {
    :bits8(costs) => costs.trails
    :bits16(costs) => costs.trails
    :bits32(costs) => costs.trails
    :bits64(costs) => costs.trails
  }
}

// How much a table keeps for later hands. It starts afresh when it has no room for a hand's sites,
// and only grows past its room for a single hand.
pub type Room =
  | in_cache  // little enough to stay in the processor's cache
  | usual
  | whole_deck(site_count: Size)  // as usual, or more if these sites need it

const cache_bytes = 1 << 20
const usual_bytes = 64 << 20

// Returns the number of sites that there's room for, with cells of this width.
fn Room.sites(self, trails: Trails, cell_bytes: Int) -> Size {
  row_bytes = max(trails.place_count * cell_bytes, 1).round_up(64)
  match self {
    :in_cache => sites_for_rows(cache_bytes / row_bytes)
    :usual => sites_for_rows(usual_bytes / row_bytes)
    :whole_deck(site_count) => max(site_count, sites_for_rows(usual_bytes / row_bytes))
  }
}

// Each further site doubles the rows.
fn sites_for_rows(row_count: Size) -> Size { max(row_count.bit_width() - 1, 0) }

pub fn Pricer.new(trails: Trails, room: Room = :usual) -> Pricer {
  claim result.trails() == trails

  bound = cost_bound(trails)
  if bound < u8.max_value() {
    :bits8(Table<u8, 64>.new(trails, room.sites(trails, cell_bytes: 1)))
  } else if bound < u16.max_value() {
    :bits16(Table<u16, 32>.new(trails, room.sites(trails, cell_bytes: 2)))
  } else if bound < u32.max_value() {
    :bits32(Table<u32, 16>.new(trails, room.sites(trails, cell_bytes: 4)))
  } else {
    :bits64(Table<u64, 8>.new(trails, room.sites(trails, cell_bytes: 8)))
  }
}

// No network without a loop costs more than this, since it has fewer segments than places.
pub fn cost_bound(trails: Trails) -> Int {
  claim result >= 0 and fits(trails, result + 1)

  costs = trails.segments.map(segment => Int(segment.cost)).sorted()
  proof forest.dearest_are_a_limit(trails, costs, max(trails.place_count - 1, 0))
  costs.last_items(max(trails.place_count - 1, 0)).sum()
}

// Returns none if the sites can't be connected.
pub fn Pricer.cost(edit self, sites: [Place]) -> Int? {
  claim if succeeds { result == price(@trails(), sites) }
  claim fails == has_too_many_sites(@trails(), sites)
  claim @trails() == (old self).trails()

  match edit self {
    :bits8(costs) => costs.cost(sites)
    :bits16(costs) => costs.cost(sites)
    :bits32(costs) => costs.cost(sites)
    :bits64(costs) => costs.cost(sites)
  }
}

// Returns none if the hand is impossible.
pub fn Pricer.hand_cost(edit self, deck: [Card], hand: [Size]) -> Int? {
  claim if succeeds { result == price(@trails(), sites_on(deck, hand)) }
  claim fails
    == (counting.site_count(deck, hand) > subsets.max_sites
      and price(@trails(), sites_on(deck, hand)) is not none)
  claim @trails() == (old self).trails()

  sites = hands.sites_of(deck, hand)
  proof counting.counts_them(deck, hand, sites)
  proof cheapest.same_sites_cost_the_same(@trails(), sites, sites_on(deck, hand))
  @cost(sites)
}

// Prices a hand in place of the pruned table, so it has to be possible and not too large.
pub fn Pricer.roster_cost(edit self, roster: Roster) -> u16 {
  claim @trails() == (old self).trails()
  claim price(@trails(), roster.listed()) == Int(result)

  cost = @cost(roster.places()) catch _ { panic("a roster has few enough sites") }
  u16(cost else panic("its sites are connected"))
}

// Returns none if the sites can't be connected.
pub fn Pricer.network(edit self, sites: [Place]) -> Network? {
  claim if succeeds and result is some(found) {
    every site in sites { network.visits(found.start, found.segments, site) }
  }

  claim if succeeds and result is some(found) { lies_on(@trails(), found.segments) }
  claim if succeeds { result?.cost == price(@trails(), sites) }
  claim fails == has_too_many_sites(@trails(), sites)
  claim @trails() == (old self).trails()

  match edit self {
    :bits8(costs) => costs.network(sites)
    :bits16(costs) => costs.network(sites)
    :bits32(costs) => costs.network(sites)
    :bits64(costs) => costs.network(sites)
  }
}

// Returns none if the hand is impossible.
pub fn Pricer.hand_network(edit self, deck: [Card], hand: [Size]) -> Network? {
  claim if succeeds { is_answer(@trails(), sites_on(deck, hand), result) }
  claim fails
    == (counting.site_count(deck, hand) > subsets.max_sites
      and price(@trails(), sites_on(deck, hand)) is not none)
  claim @trails() == (old self).trails()

  sites = hands.sites_of(deck, hand)
  proof counting.counts_them(deck, hand, sites)
  proof cheapest.same_sites_cost_the_same(@trails(), sites, sites_on(deck, hand))
  found = try @network(sites)
  proof network.connects_what_it_visits(found, sites_on(deck, hand))
  found
}

// There's no network just if the sites can't be connected. Otherwise it connects them by the map's
// own segments, and no network does so for less.
pub spec fn is_answer(trails: Trails, sites: [Place], answer: Network?) -> Bool {
  found = answer else return price(trails, sites) is none
  lies_on(trails, found.segments)
    and connects(found.segments, sites)
    and price(trails, sites) == found.cost
}
