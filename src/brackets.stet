// Bounds on every hand's cost, from the tables of the hands that have one card fewer. There are far
// fewer of those, and for most hands the bounds meet, so that they need no table of their own.
//
// A smaller hand's last row says what it costs with any one site added, and a whole card can't cost
// less. Nor can it cost more than a path from each of its sites to the smaller hand's network, or
// than that row's cost for one site, plus a path from each other site to a site of the smaller
// hand.
import parallel
import ./atlas { Atlas, Path, max_places, shortest, unreachable }
import ./board { Board }
import ./deal { Deal }
import ./detours { Detours }
import ./hands { sites_on }
import ./networks { Networks }
import ./roster { Roster }
import ./solver { Solved, Solver }
import ./theory/capped { capped_price }
import ./theory/cheapest
import ./theory/dictionary { is_hand }
import ./theory/paths { cost_at_least_the_price, is_network }
import ./trails { Place, Trails }

part proofs/brackets

pub data Bracket { low: u16, high: u16 }

// If the hand has a price, it's between the two ends.
pub spec fn Bracket.holds(self, price: Int?) -> Bool {
  if price is some(cost) { @low <= cost <= @high } else { true }
}

const unknown = Bracket { low: 0, high: unreachable }
const page_size = 64

pub type Brackets {
  pub readonly board: ProofOnly<Board>,
  pub readonly size: ProofOnly<Size>,  // of the hands that it bounds
  smaller: Deal?,
  deck_size: Size,
  pages: List<Page>,
}
  claim if @smaller is some(smaller) {
    @deck_size == smaller.deck_size == @board.deck.size
      and smaller.size + 1 == @size
      and every at, page in @pages { page.is_for(@board, smaller, at * page_size) }
  }

// A page has a bracket for each of its smaller hands with each card. The smaller hands that were
// priced are at `positions`, and the brackets of the others are unknown.
type Page { brackets: List<Bracket>, positions: List<u8>, networks: Networks }

// The smaller hands don't always fit in memory. Then only a share of their pages is kept, so that
// one more card doesn't cost a deck all of its brackets.
data Share { hands_that_fit: Size, all_hands: Size }

// Fewer pages than one in this many would settle too few hands to pay.
const sparsest_share = 16

fn Share.is_too_small(self) -> Bool { @hands_that_fit * sparsest_share < @all_hands }

// The pages that are kept are spread evenly, so that the order of the cards doesn't matter. Each
// page earns the share of a page, and is kept if that brings the total to another whole one.
fn Share.keeps(self, page: Size) -> Bool {
  left_over = page * @hands_that_fit % @all_hands
  left_over < @hands_that_fit
}

// It knows nothing if there are too many smaller hands for it to pay.
pub fn Brackets.new(board: Board, deal: Deal, max_brackets: Size = 1 << 23) -> Brackets {
  proved require deal.deck_size == board.deck.size
  claim result.board == board and result.size == deal.size

  nothing = Brackets {
    board: proof_only(board),
    size: proof_only(deal.size),
    smaller: none,
    deck_size: deal.deck_size,
    pages: [],
  }

  smaller = Deal.new(deal.deck_size, deal.size - 1) else return nothing
  if smaller.size == 0 or smaller.count > deal.count / 2 { return nothing }

  // A smaller hand has a bracket for each card.
  share = Share { hands_that_fit: max_brackets / deal.deck_size, all_hands: smaller.count }
  if share.is_too_small() { return nothing }

  pages = parallel.filled_by(smaller.count.ceil_div(page_size), page => {
    if not share.keeps(page) { return Page.blank() }
    Page.new(board, smaller, page * page_size, u64.max_value())
  })

  Brackets { ..nothing, smaller, pages }
}

// Returns brackets for the board that's left after a loss. A smaller hand that can do without the
// segment says little about the hands that can't, so it isn't priced again.
pub fn Brackets.after_loss(self, after: Board, detours: Detours) -> Brackets {
  proved require after.deck == @board.deck
  claim result.board == after and result.size == @size

  nothing = Brackets {
    board: proof_only(after),
    size: @size,
    smaller: none,
    deck_size: @deck_size,
    pages: [],
  }

  smaller = @smaller else return nothing
  pages = parallel.filled_by(@pages.size, page => {
    if @pages[page].brackets.is_empty() { return Page.blank() }

    var wanted: u64 = 0
    for i, extra in detours.extras_of(@pages[page].networks) {
      wanted |= u64(Int(extra > 0)) << @pages[page].positions[i]
    }

    // No network is extended after a loss, so only the brackets are kept.
    Page {
      ..Page.new(after, smaller, page * page_size, wanted),
      positions: [],
      networks: Networks.new(),
    }
  })

  Brackets { ..nothing, smaller, pages }
}

fn Page.blank() -> Page {
  Page { brackets: [], positions: [], networks: Networks.new() }
}

// `wanted` has a bit for each position.
fn Page.new(board: Board, smaller: Deal, first: Size, wanted: u64) -> Page {
  claim result.is_for(board, smaller, first)

  var positions = List<u8>(), rosters = List<Roster>()
  end = min(first + page_size, smaller.count)
  smaller.each_hand(first, end, (number, hand) => {
    invariant positions.size == rosters.size and every i, roster in rosters {
      board.has_roster(roster, smaller.hand(first + positions[i]))
    }

    position = number - first
    if (wanted >> position) & 1 == 0 { return }

    // One that's part of no possible hand is of no use, and may even be too large to price.
    if board.is_possible(hand) and board.piece_with_hands(hand[0], smaller.size + 1) is not none {
      positions.push(u8(position))
      rosters.push(board.roster(hand))
    }
  })

  solved = Solver.new(board.map).networks_and_extensions(rosters)
  var page = List.filled((end - first) * board.deck.size, unknown)
  var surroundings = Surroundings {}
  for i, at in positions {
    surroundings.measure(board.map, solved, i, rosters[i])
    for card, adding in board.deck {
      bracket = surroundings.bracket(
        adding.sites,
        proof_only(board.map.trails),
        proof_only(rosters[i].listed()),
      )
      proof holds_the_hand(board, smaller.hand(first + at), card, rosters[i].listed(), bracket)
      page[Size(at) * board.deck.size + card] = bracket
    }
  }

  prove every i, at in positions {
    solved.networks.is_cheapest(i, board.map.trails, sites_on(board.deck, smaller.hand(first + at)))
  }

  Page { brackets: page, positions, networks: solved.networks }
}

// What a smaller hand says about each place.
type Surroundings {
  cost: u16 = 0,
  passed: List<Place> = [],                     // the places on its network
  floors: [u16; max_places] = [0; max_places],  // the least that it costs with the place added
  to_network: [u16; max_places] = [0; max_places],
  to_sites: [u16; max_places] = [0; max_places],
  surcharges: [u16; max_places] = [0; max_places],  // its cost with the place, less `to_sites`
}

simd fn Surroundings.measure(edit self, map: Atlas, solved: Solved, hand: Size, roster: Roster) {
  proved require roster.is_on(map.trails), solved.extends(hand, map, roster.listed())
  proved require solved.networks.is_cheapest(hand, map.trails, roster.listed())
  claim @are_of(map.trails, roster.listed())

  spec (trails, sites) = (map.trails, roster.listed())
  places = roster.places()
  cost = solved.networks.costs[hand]
  @cost = cost
  proof atlas.price_is_exact(map, sites)
  networks.list_places(map, solved.networks.paths_of(hand), edit @passed, proof_only(sites))
  for block in 0..map.blocks {
    invariant every place in 0..min(block * 64, trails.place_count) { @know(trails, sites, place) }

    var to_sites = [unreachable; 64]
    for site in places {
      invariant every k in 0..64 { is_near(trails, sites, block * 64 + k, to_sites[k]) }

      distances = map.distances[site * map.blocks + block]
      for k in 0..64 { to_sites[k] = min(to_sites[k], distances[k]) }
    }

    var to_network = copy to_sites
    for place in @passed {
      invariant every k in 0..64 {
        is_near(trails, sites + @passed, block * 64 + k, to_network[k])
      }

      distances = map.distances[place * map.blocks + block]
      for k in 0..64 { to_network[k] = min(to_network[k], distances[k]) }
    }

    var floors = copy solved.extended[hand * map.blocks + block], surcharges = [unreachable; 64]
    for k in 0..64 {
      invariant every j in 0..64 {
        extended = solved.extended[hand * map.blocks + block][j]
        if j >= k {
          floors[j] == extended
        } else if extended == unreachable {
          floors[j] == cost and surcharges[j] == unreachable
        } else {
          floors[j] == extended and surcharges[j] + to_sites[j] == extended
        }
      }

      is_known = floors[k] != unreachable
      surcharges[k] = floors[k] - if is_known { to_sites[k] } else { 0 }
      floors[k] = if is_known { floors[k] } else { cost }
    }

    prove every k in 0..64 {
      cost <= capped_price(trails, sites + [block * 64 + k], unreachable)
    } by {
      capped.grows(trails, sites, sites + [block * 64 + k], unreachable)
    }

    prove every k in 0..min(64, trails.place_count - block * 64) {
      floors[k]
        <= capped_price(trails, sites + [block * 64 + k], unreachable)
        <= surcharges[k] + to_sites[k]
    } by {
      prove (block * 64 + k) / 64 == block and (block * 64 + k) % 64 == k
    }

    @floors.chunk(block, 64).copy_from(floors)
    @to_network.chunk(block, 64).copy_from(to_network)
    @to_sites.chunk(block, 64).copy_from(to_sites)
    @surcharges.chunk(block, 64).copy_from(surcharges)
  }
}

inline fn Surroundings.bracket(
  self,
  added: [Size],
  trails: ProofOnly<Trails>,
  sites: ProofOnly<List<Place>>,
) -> Bracket {
  proved require @are_of(trails, sites)
  claim result.bounds(trails, sites, added)

  var low: u16 = 0, spurs = Int(@cost), ties = 0, surcharge = unreachable
  for site in added {
    low = max(low, @floors[site])
    spurs += @to_network[site]
    ties += @to_sites[site]
    surcharge = min(surcharge, @surcharges[site])
  }

  proof if every site in added { site < trails.place_count } {
    bounds_the_price(self, trails, sites, added, low, surcharge)
  }

  Bracket { low, high: u16(min(min(spurs, ties + surcharge), unreachable)) }
}

// The hand has to be possible.
pub inline fn Brackets.around(self, hand: [Size]) -> Bracket {
  proved require is_hand(0, @board.deck.size, @size, hand)
  claim result.holds(@board.price(hand))

  proof atlas.price_is_exact(@board.map, sites_on(@board.deck, hand))
  smaller = @smaller else return unknown
  var tightest = unknown
  smaller.each_remainder(hand, (number, card) => {
    // Each smaller hand gives a bracket around the same price.
    invariant tightest.holds(@board.price(hand))

    bracket = @get(number, card)
    proof remainder_and_card_make_the_hand(@board, smaller, hand, number, card)
    tightest = Bracket {
      low: max(tightest.low, bracket.low),
      high: min(tightest.high, bracket.high),
    }
  })

  if tightest.low > tightest.high { panic("a possible hand's price is inside its bracket") }
  tightest
}

// Tries to make a cheapest network for a possible hand from that of a smaller one. If that works,
// it leaves the network in `paths`, and returns its cost.
pub fn Brackets.extend_network(self, board: Board, hand: [Size], edit paths: List<Path>) -> u16? {
  proved require board == @board, is_hand(0, board.deck.size, @size, hand)
  proved require board.price(hand) is not none
  claim if result is some(cost) {
    board.price(hand) == Int(cost)
      and is_network(board.map.trails, paths, sites_on(board.deck, hand), cost)
  }

  tightest = @around(hand)
  if tightest.low != tightest.high { return none }

  smaller = try @smaller
  var source: (Size, Size)? = none
  smaller.each_remainder(hand, (number, card) => {
    invariant if source is some(found) { smaller.is_remainder(hand, found.0, found.1) }

    if @get(number, card).high == tightest.high { source = (number, card) }
  })

  (number, card) = source else panic("some smaller hand gave the bound")
  page = @pages[number / page_size]
  at = page.positions.partition_point(position => position < number % page_size)
  if page.positions[at] != number % page_size {
    panic("a smaller hand that gives a bound has a network")
  }

  paths.clear()
  paths.extend(page.networks.paths_of(at))
  var cost = Int(page.networks.costs[at])
  spec sites = sites_on(board.deck, smaller.hand(number))
  proof atlas.price_is_exact(board.map, sites)
  proof atlas.price_is_exact(board.map, sites_on(board.deck, hand))
  for i, site in board.deck[card].sites {
    invariant i == 0 or cost <= tightest.low
    invariant cost < unreachable
      and is_network(board.map.trails, paths, sites + board.deck[card].sites[..i], cost)

    cost += networks.attach(
      board.map,
      edit paths,
      site,
      proof_only(sites + board.deck[card].sites[..i]),
    )

    // Attaching one site can move a path away from the next.
    if cost > tightest.low { return none }
  }

  proof remainder_and_card_make_the_hand(board, smaller, hand, number, card)
  proof cost_at_least_the_price(board.map.trails, paths, sites_on(board.deck, hand))
  tightest.low
}

inline fn Brackets.get(self, number: Size, card: Size) -> Bracket {
  claim if @smaller is some(smaller) and card < @deck_size {
    result.holds(@board.price(smaller.hand(number) + [card]))
  }

  proof if @smaller is some(smaller) {
    atlas.price_is_exact(@board.map, sites_on(@board.deck, smaller.hand(number) + [card]))
  }

  page = @pages[number / page_size]
  if page.brackets.is_empty() { return unknown }
  page.brackets[number % page_size * @deck_size + card]
}

spec fn Page.is_for(self, board: Board, smaller: Deal, first: Int) -> Bool {
  hold_prices(@brackets, board, smaller, first) and every i, position in @positions {
    @networks.is_cheapest(i, board.map.trails, sites_on(board.deck, smaller.hand(first + position)))
  }
}

// Each holds the price of its smaller hand with its card.
spec fn hold_prices(brackets: [Bracket], board: Board, smaller: Deal, first: Int) -> Bool {
  board.deck.is_empty() or every i, bracket in brackets {
    bracket.holds(board.price(smaller.hand(first + i / board.deck.size) + [i % board.deck.size]))
  }
}
