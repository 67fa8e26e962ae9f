// Prices runs of a deal's hands. Cores can do so at the same time, since they only read this.
import parallel
import ./board { Board }
import ./brackets { Brackets }
import ./deal { Deal }
import ./roster { Roster }
import ./solver { Solver }

pub type PageSize = Size where it > 0

pub type Prices {
  pub readonly deal: Deal,
  pub readonly board: Board,
  pub readonly brackets: Brackets,
  pub page_size: PageSize = 512,  // the hands that a core takes at a time
}
  claim @brackets.board == @board
    and @brackets.size == @deal.size
    and @deal.deck_size == @board.deck.size
  claim @deal.size > 0

pub fn Prices.new(take board: Board, take deal: Deal) -> Prices {
  proved require deal.deck_size == board.deck.size, deal.size > 0
  claim result.board == board and result.deal == deal

  Prices { brackets: Brackets.new(board, deal), deal, board }
}

// What the hand with this number truly costs, or none if it's impossible.
pub spec fn Prices.price(self, number: Int) -> Int? { @board.price(@deal.hand(number)) }

// Returns the costs of the hands whose numbers are in `first..end`, with none for an impossible
// one.
pub fn Prices.costs(self, first: Size, end: Size) -> List<u16?> {
  claim result.size == end - first
  claim every i, cost in result { cost.map(narrow => Int(narrow)) == @price(first + i) }

  var costs = List<u16?>(), open = List<Size>(), rosters = List<Roster>()
  @deal.each_hand(first, end, (number, hand) => {
    invariant costs.size == number - first and open.size == rosters.size
    invariant every j, at in open {
      at < costs.size and @board.has_roster(rosters[j], @deal.hand(first + at))
    }

    invariant every i, cost in costs {
      open.has(i) or cost.map(narrow => Int(narrow)) == @price(first + i)
    }

    if not @board.is_possible(hand) { return costs.push(none) }

    bracket = @brackets.around(hand)
    if bracket.low != bracket.high {
      open.push(costs.size)
      rosters.push(@board.roster(hand))
    }

    costs.push(bracket.low)
  })

  for j, solved in Solver.new(@board.map).costs(rosters) {
    invariant costs.size == end - first and every i, cost in costs {
      open[j..].has(i) or cost.map(narrow => Int(narrow)) == @price(first + i)
    }

    costs[open[j]] = solved
  }

  costs
}

// A page with a large hand takes far longer than the others. With this many, the other cores have
// work in the meantime, even if the order of the cards spreads such pages out.
const pages_at_once = 256

fn Prices.batch_size(self) -> Size { pages_at_once * @page_size }

// Has the cores `make` something from each page of hands, `start..end`, in the batch that begins
// with the hand that has this number.
inline fn Prices.make_batch<T>(self, first: Size, make: pure fn(Size, Size) -> T) -> List<T> {
  end = min(first + @batch_size(), @deal.count)
  parallel.filled_by((end - first).ceil_div(@page_size), page => {
    start = first + page * @page_size
    make(start, min(start + @page_size, end))
  })
}

// Makes something from every page, and passes those on in order.
pub inline fn Prices.each_page<T, E>(self, make: pure fn(Size, Size) -> T, pass_on: fn(T) fails E) {
  for first in 0..@deal.count by @batch_size() {
    for page in @make_batch(first, make) { pass_on(page) }
  }
}

// Prices the batch that begins with the hand that has this number.
pub fn Prices.next_costs(self, first: Size) -> List<u16?> {
  require first < @deal.count
  claim every i, cost in result { cost.map(narrow => Int(narrow)) == @price(first + i) }

  var costs = List<u16?>()
  for at, page in @make_batch(first, (start, end) => @costs(start, end)) {
    invariant costs.size == min(at * @page_size, @deal.count - first)

    costs.extend(page)
  }

  costs
}
