// Bounds on every hand's cost, from the tables of the hands that have one card fewer. There are far
// fewer of those, and for most hands the bounds meet, so that they need no table of their own.
//
// A smaller hand's last row says what it costs with any one site added, and a whole card can't cost
// less. Nor can it cost more than a path from each of its sites to the smaller hand's network.
import parallel
import ./atlas { Atlas, Block, Path, unreachable }
import ./board { Board }
import ./deal { Deal }
import ./detours { Detours }
import ./lineup { Lineup }
import ./networks { Networks }
import ./solver

pub data Bracket { low: u16, high: u16 }

const unknown = Bracket { low: 0, high: unreachable }
const page_size = 64
const max_brackets = 1 << 23

pub type Brackets { smaller: Deal?, deck_size: Size, pages: List<Page> }

// A page has a bracket for each of its smaller hands with each card. The smaller hands that were
// priced are at `positions`, and the brackets of the others are unknown.
type Page { brackets: List<Bracket>, positions: List<Size>, networks: Networks }

// It knows nothing if there are too many smaller hands for it to pay, or to fit in memory.
pub fn Brackets.new(board: Board, deal: Deal) -> Brackets {
  nothing = Brackets { smaller: none, deck_size: deal.deck_size, pages: [] }
  smaller = Deal.new(deal.deck_size, deal.size - 1) else return nothing
  if smaller.size == 0 or smaller.count > min(deal.count / 2, max_brackets / deal.deck_size) {
    return nothing
  }

  pages = parallel.filled_by(smaller.count.ceil_div(page_size), page => {
    Page.new(board, smaller, page * page_size, u64.max_value())
  })

  Brackets { smaller, deck_size: smaller.deck_size, pages }
}

// Returns brackets for the board that's left after a loss. A smaller hand that can do without the
// segment says little about the hands that can't, so it isn't priced again.
pub fn Brackets.after_loss(self, after: Board, detours: Detours) -> Brackets {
  smaller = @smaller else return self
  pages = parallel.filled_by(@pages.size, page => {
    var wanted: u64 = 0
    for i, extra in detours.extras_of(@pages[page].networks) {
      wanted |= u64(Int(extra > 0)) << @pages[page].positions[i]
    }

    Page.new(after, smaller, page * page_size, wanted)
  })

  Brackets { smaller, deck_size: smaller.deck_size, pages }
}

// `wanted` has a bit for each position.
fn Page.new(board: Board, smaller: Deal, first: Size, wanted: u64) -> Page {
  var positions = List<Size>(), lineups = List<Lineup>(), position = 0
  smaller.each_hand(first, min(first + page_size, smaller.count), hand => {
    if (wanted >> position) & 1 == 1 and board.is_possible(hand) {
      positions.push(position)
      lineups.push(board.lineup(hand))
    }

    position += 1
  })

  solved = solver.networks_and_floors(board.map, lineups)
  var page = List.filled(position * board.deck.size, unknown)
  var gaps = List.filled(board.map.blocks, [u16(0); 64])
  for i, at in positions {
    floors = solved.floors.chunk(i, board.map.blocks)
    measure_gaps(board.map, solved.networks.paths_of(i), lineups[i].root(), edit gaps)
    edit brackets = page.chunk(at, board.deck.size)
    for card, adding in board.deck {
      var low: u16 = 0, high = solved.networks.costs[i]
      for site in adding.sites {
        low = max(low, floors[site / 64][site % 64])
        high = high.saturating_add(gaps[site / 64][site % 64])
      }

      brackets[card] = Bracket { low, high }
    }
  }

  Page { brackets: page, positions, networks: solved.networks }
}

// Finds how far each place is from a network.
simd fn measure_gaps(map: Atlas, paths: [Path], root: u8, edit gaps: [Block<u16>]) {
  for block, edit gap in gaps {
    var least = copy map.distances[Size(root) * map.blocks + block]
    for path in paths {
      map.each_place(path, place => {
        distances = map.distances[place * map.blocks + block]
        for k in 0..64 { least[k] = min(least[k], distances[k]) }
      })
    }

    gap = least
  }
}

// The hand has to be possible.
pub inline fn Brackets.around(self, hand: [Size]) -> Bracket {
  smaller = @smaller else return unknown
  var tightest = unknown
  smaller.each_remainder(hand, (number, card) => {
    bracket = @get(number, card)
    tightest = Bracket {
      low: max(tightest.low, bracket.low),
      high: min(tightest.high, bracket.high),
    }
  })

  tightest
}

// Tries to make a cheapest network for a possible hand from that of a smaller one. If that works,
// it leaves the network in `paths`, and returns its cost.
pub fn Brackets.extend_network(self, board: Board, hand: [Size], edit paths: List<Path>) -> u16? {
  tightest = @around(hand)
  if tightest.low != tightest.high { return none }

  var source = (Size(0), Size(0))
  (try @smaller).each_remainder(hand, (number, card) => {
    if @get(number, card).high == tightest.high { source = (number, card) }
  })

  (number, card) = source
  page = @pages[number / page_size]
  at = page.positions.partition_point(position => position < number % page_size)
  paths.clear()
  paths.extend(page.networks.paths_of(at))
  var cost = Int(page.networks.costs[at])
  for site in board.deck[card].sites { cost += networks.attach(board.map, edit paths, site) }

  // Attaching one site can move a path away from the next.
  if cost == tightest.low { tightest.low } else { none }
}

inline fn Brackets.get(self, number: Size, card: Size) -> Bracket {
  @pages[number / page_size].brackets[number % page_size * @deck_size + card]
}
