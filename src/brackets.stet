// Bounds on every hand's cost, from the tables of the hands that have one card fewer. There are far
// fewer of those, and for most hands the bounds meet, so that they need no table of their own.
//
// A smaller hand's last row says what it costs with any one site added, and a whole card can't cost
// less. Nor can it cost more than a path from each of its sites to the smaller hand's network.
import parallel
import ./atlas { Atlas, Block, Path, unreachable }
import ./board { Board }
import ./deal { Deal }
import ./lineup { Lineup }
import ./solver

pub data Bracket { low: u16, high: u16 }

const unknown = Bracket { low: 0, high: unreachable }
const page_size = 64
const max_brackets = 1 << 23

// A page has a bracket for each of its smaller hands with each card.
pub type Brackets { smaller: Deal?, pages: List<List<Bracket>> }

// It knows nothing if there are too many smaller hands for it to pay, or to fit in memory.
pub fn Brackets.new(board: Board, deal: Deal) -> Brackets {
  nothing = Brackets { smaller: none, pages: [] }
  smaller = Deal.new(deal.deck_size, deal.size - 1) else return nothing
  if smaller.size == 0 or smaller.count > min(deal.count / 2, max_brackets / deal.deck_size) {
    return nothing
  }

  pages = parallel.filled_by(smaller.count.ceil_div(page_size), page => {
    fill_page(board, smaller, page * page_size)
  })

  Brackets { smaller, pages }
}

fn fill_page(board: Board, smaller: Deal, first: Size) -> List<Bracket> {
  var positions = List<Size>(), lineups = List<Lineup>(), position = 0
  smaller.each_hand(first, min(first + page_size, smaller.count), hand => {
    if board.is_possible(hand) {
      positions.push(position)
      lineups.push(board.lineup(hand))
    }

    position += 1
  })

  solved = solver.networks_and_floors(board.map, lineups)
  var page = List.filled(position * board.deck.size, unknown)
  var gaps = List.filled(board.map.blocks, [u16(0); 64])
  for i, at in positions {
    floors = solved.floors.chunk(i, board.map.blocks)
    measure_gaps(board.map, solved.networks.paths_of(i), lineups[i].root(), edit gaps)
    edit brackets = page.chunk(at, board.deck.size)
    for card, adding in board.deck {
      var low: u16 = 0, high = solved.networks.costs[i]
      for site in adding.sites {
        low = max(low, floors[site / 64][site % 64])
        high = high.saturating_add(gaps[site / 64][site % 64])
      }

      brackets[card] = Bracket { low, high }
    }
  }

  page
}

// Finds how far each place is from a network.
simd fn measure_gaps(map: Atlas, paths: [Path], root: u8, edit gaps: [Block<u16>]) {
  for block, edit gap in gaps {
    var least = copy map.distances[Size(root) * map.blocks + block]
    for path in paths {
      map.each_place(path, place => {
        distances = map.distances[place * map.blocks + block]
        for k in 0..64 { least[k] = min(least[k], distances[k]) }
      })
    }

    gap = least
  }
}

// The hand has to be possible.
pub inline fn Brackets.around(self, hand: [Size]) -> Bracket {
  smaller = @smaller else return unknown
  var tightest = unknown
  smaller.each_remainder(hand, (number, card) => {
    bracket = @pages[number / page_size][number % page_size * smaller.deck_size + card]
    tightest = Bracket {
      low: max(tightest.low, bracket.low),
      high: min(tightest.high, bracket.high),
    }
  })

  tightest
}
