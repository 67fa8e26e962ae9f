// Prices runs of a deal's hands. Cores can do so at the same time, since they only read this.
import parallel
import ./board { Board }
import ./brackets { Brackets }
import ./deal { Deal }
import ./roster { Roster }
import ./solver { Solver }

pub type Prices {
  pub readonly deal: Deal,
  pub readonly board: Board,
  pub readonly brackets: Brackets,
}
  claim @brackets.board == @board
    and @brackets.size == @deal.size
    and @deal.deck_size == @board.deck.size
  claim @deal.size > 0

pub fn Prices.new(take board: Board, take deal: Deal) -> Prices {
  proved require deal.deck_size == board.deck.size, deal.size > 0
  claim result.board == board and result.deal == deal

  Prices { brackets: Brackets.new(board, deal), deal, board }
}

// What the hand with this number truly costs, or none if it's impossible.
pub spec fn Prices.price(self, number: Int) -> Int? { @board.price(@deal.hand(number)) }

// Returns the costs of the hands whose numbers are in `first..end`, with none for an impossible
// one.
pub fn Prices.costs(self, first: Size, end: Size) -> List<u16?> {
  claim result.size == end - first
  claim every i, cost in result { cost.map(narrow => Int(narrow)) == @price(first + i) }

  var costs = List<u16?>(), open = List<Size>(), rosters = List<Roster>()
  @deal.each_hand(first, end, (number, hand) => {
    invariant costs.size == number - first and open.size == rosters.size
    invariant every j, at in open {
      at < costs.size and @board.has_roster(rosters[j], @deal.hand(first + at))
    }

    invariant every i, cost in costs {
      open.has(i) or cost.map(narrow => Int(narrow)) == @price(first + i)
    }

    if not @board.is_possible(hand) { return costs.push(none) }

    bracket = @brackets.around(hand)
    if bracket.low != bracket.high {
      open.push(costs.size)
      rosters.push(@board.roster(hand))
    }

    costs.push(bracket.low)
  })

  for j, solved in Solver.new(@board.map).costs(rosters) {
    invariant costs.size == end - first and every i, cost in costs {
      open[j..].has(i) or cost.map(narrow => Int(narrow)) == @price(first + i)
    }

    costs[open[j]] = solved
  }

  costs
}

// A page with a large hand takes far longer than the others. With this many, the other cores have
// work in the meantime, even if the order of the cards spreads such pages out.
const pages_at_once = 256

// Has the cores `make` something from each page of hands, `first..end`, and passes those on in
// order.
pub inline fn Prices.each_page<T, E>(
  self,
  page_size: Size,
  make: pure fn(Size, Size) -> T,
  pass_on: fn(T) fails E,
) {
  page_count = @deal.count.ceil_div(page_size)
  for first_page in 0..page_count by pages_at_once {
    pages = parallel.filled_by(min(pages_at_once, page_count - first_page), page => {
      first = (first_page + page) * page_size
      make(first, min(first + page_size, @deal.count))
    })

    for page in pages { pass_on(page) }
  }
}

// Has the cores price a batch of pages, which begins with the hand that has this number.
pub fn Prices.next_costs(self, first: Size, page_size: Size) -> List<u16?> {
  require first < @deal.count, page_size > 0
  claim every i, cost in result { cost.map(narrow => Int(narrow)) == @price(first + i) }

  end = min(first + pages_at_once * page_size, @deal.count)
  pages = parallel.filled_by((end - first).ceil_div(page_size), page => {
    start = first + page * page_size
    @costs(start, min(start + page_size, end))
  })

  var costs = List<u16?>()
  for at, page in pages {
    invariant costs.size == min(at * page_size, end - first)

    costs.extend(page)
  }

  costs
}
