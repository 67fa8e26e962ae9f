// Prices runs of a deal's hands. Cores can do so at the same time, since they only read this.
import parallel
import ./board { Board }
import ./brackets { Brackets }
import ./deal { Deal }
import ./game { Game }
import ./lineup { Lineup }
import ./solver

pub type Prices {
  pub readonly deal: Deal,
  pub readonly board: Board,
  pub readonly brackets: Brackets,
}
  claim @brackets.are_for(@deal) and @deal.deck_size == @board.deck.size

// Returns none if the game needs the plain table, or is quicker with it.
pub fn Prices.new(game: Game, size: Size) -> Prices? {
  if not solver.suits(game, size) { return none }

  deal = try Deal.new(game.cards.size, size)

  // With few sites and many hands, one plain table for the whole deck costs less than the hands do.
  if 3.checked_pow(game.site_count()) is some(splits) and splits / 16 < deal.count { return none }

  board = Board.new(game.trails, game.cards)
  Prices { brackets: Brackets.new(board, deal), deal, board }
}

// Returns the costs of the hands whose numbers are in `first..end`, with none for an impossible
// one.
pub fn Prices.costs(self, first: Size, end: Size) -> List<u16?> {
  var costs = List<u16?>(), open = List<Size>(), lineups = List<Lineup>()
  @deal.each_hand(first, end, (_, hand) => {
    if not @board.is_possible(hand) { return costs.push(none) }

    bracket = @brackets.around(hand)
    if bracket.low != bracket.high {
      open.push(costs.size)
      lineups.push(@board.lineup(hand))
    }

    costs.push(bracket.low)
  })

  for i, cost in solver.costs(@board.map, lineups) { costs[open[i]] = cost }
  costs
}

const pages_at_once = 32

// Has the cores `make` something from each page of hands, `first..end`, and passes those on in
// order.
pub inline fn Prices.each_page<T, E>(
  self,
  page_size: Size,
  make: pure fn(Size, Size) -> T,
  pass_on: fn(T) fails E,
) {
  page_count = @deal.count.ceil_div(page_size)
  for first_page in 0..page_count by pages_at_once {
    pages = parallel.filled_by(min(pages_at_once, page_count - first_page), page => {
      first = (first_page + page) * page_size
      make(first, min(first + page_size, @deal.count))
    })

    for page in pages { pass_on(page) }
  }
}
