// Bounds on every hand's cost, from the tables of the hands that have one card fewer. There are far
// fewer of those, and for most hands the bounds meet, so that they need no table of their own.
//
// A smaller hand's last row says what it costs with any one site added, and a whole card can't cost
// less. Nor can it cost more than a path from each of its sites to the smaller hand's network, or
// than that row's cost for one site, plus a path from each other site to a site of the smaller
// hand.
import parallel
import ./atlas { Atlas, Path, max_places, unreachable }
import ./board { Board }
import ./deal { Deal }
import ./detours { Detours }
import ./dictionary { is_hand }
import ./lineup { Lineup }
import ./networks { Networks }
import ./solver { Solved }

pub data Bracket { low: u16, high: u16 }

const unknown = Bracket { low: 0, high: unreachable }
const page_size = 64
const max_brackets = 1 << 23

pub type Brackets { smaller: Deal?, deck_size: Size, pages: List<Page> }

pub spec fn Brackets.are_for(self, deal: Deal) -> Bool {
  smaller = @smaller else return true
  @deck_size == smaller.deck_size == deal.deck_size and smaller.size + 1 == deal.size
}

pub spec fn Brackets.cover(self, hand: [Size]) -> Bool {
  smaller = @smaller else return true
  is_hand(0, smaller.deck_size, smaller.size + 1, hand)
}

// A page has a bracket for each of its smaller hands with each card. The smaller hands that were
// priced are at `positions`, and the brackets of the others are unknown.
type Page { brackets: List<Bracket>, positions: List<u8>, networks: Networks }

// It knows nothing if there are too many smaller hands for it to pay, or to fit in memory.
pub fn Brackets.new(board: Board, deal: Deal) -> Brackets {
  claim result.are_for(deal)

  nothing = Brackets { smaller: none, deck_size: deal.deck_size, pages: [] }
  smaller = Deal.new(deal.deck_size, deal.size - 1) else return nothing
  if smaller.size == 0 or smaller.count > min(deal.count / 2, max_brackets / deal.deck_size) {
    return nothing
  }

  pages = parallel.filled_by(smaller.count.ceil_div(page_size), page => {
    Page.new(board, smaller, page * page_size, u64.max_value())
  })

  Brackets { smaller, deck_size: smaller.deck_size, pages }
}

// Returns brackets for the board that's left after a loss. A smaller hand that can do without the
// segment says little about the hands that can't, so it isn't priced again.
pub fn Brackets.after_loss(self, after: Board, detours: Detours) -> Brackets {
  claim every deal: Deal {
    if @are_for(deal) { result.are_for(deal) }
  }

  smaller = @smaller else return self
  pages = parallel.filled_by(@pages.size, page => {
    var wanted: u64 = 0
    for i, extra in detours.extras_of(@pages[page].networks) {
      wanted |= u64(Int(extra > 0)) << @pages[page].positions[i]
    }

    // No network is extended after a loss, so only the brackets are kept.
    Page {
      ..Page.new(after, smaller, page * page_size, wanted),
      positions: [],
      networks: Networks.new(),
    }
  })

  Brackets { smaller, deck_size: smaller.deck_size, pages }
}

// `wanted` has a bit for each position.
fn Page.new(board: Board, smaller: Deal, first: Size, wanted: u64) -> Page {
  var positions = List<u8>(), lineups = List<Lineup>()
  end = min(first + page_size, smaller.count)
  smaller.each_hand(first, end, (number, hand) => {
    position = number - first
    if (wanted >> position) & 1 == 1 and board.is_possible(hand) {
      positions.push(u8(position))
      lineups.push(board.lineup(hand))
    }
  })

  solved = solver.networks_and_extensions(board.map, lineups)
  var page = List.filled((end - first) * board.deck.size, unknown)
  var surroundings = Surroundings {}
  for i, at in positions {
    surroundings.measure(board.map, solved, i, lineups[i])
    edit brackets = page.chunk(Size(at), board.deck.size)
    for card, adding in board.deck { brackets[card] = surroundings.bracket(adding.sites) }
  }

  Page { brackets: page, positions, networks: solved.networks }
}

// What a smaller hand says about each place.
type Surroundings {
  cost: u16 = 0,
  floors: [u16; max_places] = [0; max_places],  // the least that it costs with the place added
  to_network: [u16; max_places] = [0; max_places],
  to_sites: [u16; max_places] = [0; max_places],
  surcharges: [u16; max_places] = [0; max_places],  // its cost with the place, less `to_sites`
}

simd fn Surroundings.measure(edit self, map: Atlas, solved: Solved, hand: Size, line: Lineup) {
  cost = solved.networks.costs[hand]
  @cost = cost
  for block in 0..map.blocks {
    var to_sites = [unreachable; 64]
    for site in line.sites[..line.size] {
      distances = map.distances[Size(site) * map.blocks + block]
      for k in 0..64 { to_sites[k] = min(to_sites[k], distances[k]) }
    }

    var to_network = copy to_sites
    for path in solved.networks.paths_of(hand) {
      map.each_place(path, place => {
        distances = map.distances[place * map.blocks + block]
        for k in 0..64 { to_network[k] = min(to_network[k], distances[k]) }
      })
    }

    var floors = copy solved.extended[hand * map.blocks + block], surcharges = [unreachable; 64]
    for k in 0..64 {
      is_known = floors[k] != unreachable
      surcharges[k] = floors[k] - if is_known { to_sites[k] } else { 0 }
      floors[k] = if is_known { floors[k] } else { cost }
    }

    @floors.chunk(block, 64).copy_from(floors)
    @to_network.chunk(block, 64).copy_from(to_network)
    @to_sites.chunk(block, 64).copy_from(to_sites)
    @surcharges.chunk(block, 64).copy_from(surcharges)
  }
}

inline fn Surroundings.bracket(self, sites: [Size]) -> Bracket {
  var low: u16 = 0, spurs = Int(@cost), ties = 0, surcharge = unreachable
  for site in sites {
    low = max(low, @floors[site])
    spurs += @to_network[site]
    ties += @to_sites[site]
    surcharge = min(surcharge, @surcharges[site])
  }

  Bracket { low, high: u16(min(min(spurs, ties + surcharge), unreachable)) }
}

// The hand has to be possible.
pub inline fn Brackets.around(self, hand: [Size]) -> Bracket {
  proved require @cover(hand)

  smaller = @smaller else return unknown
  var tightest = unknown
  smaller.each_remainder(hand, (number, card) => {
    bracket = @get(number, card)
    tightest = Bracket {
      low: max(tightest.low, bracket.low),
      high: min(tightest.high, bracket.high),
    }
  })

  tightest
}

// Tries to make a cheapest network for a possible hand from that of a smaller one. If that works,
// it leaves the network in `paths`, and returns its cost.
pub fn Brackets.extend_network(self, board: Board, hand: [Size], edit paths: List<Path>) -> u16? {
  proved require @cover(hand)

  tightest = @around(hand)
  if tightest.low != tightest.high { return none }

  var source = (Size(0), Size(0))
  (try @smaller).each_remainder(hand, (number, card) => {
    if @get(number, card).high == tightest.high { source = (number, card) }
  })

  (number, card) = source
  page = @pages[number / page_size]
  at = page.positions.partition_point(position => position < number % page_size)
  paths.clear()
  paths.extend(page.networks.paths_of(at))
  var cost = Int(page.networks.costs[at])
  for site in board.deck[card].sites { cost += networks.attach(board.map, edit paths, site) }

  // Attaching one site can move a path away from the next.
  if cost == tightest.low { tightest.low } else { none }
}

inline fn Brackets.get(self, number: Size, card: Size) -> Bracket {
  @pages[number / page_size].brackets[number % page_size * @deck_size + card]
}
