// Prices runs of a deal's hands. Cores can do so at the same time, since they only read this.
import ./board { Board }
import ./brackets { Brackets }
import ./deal { Deal }
import ./game { Game }
import ./lineup { Lineup }
import ./solver

pub type Prices {
  pub readonly deal: Deal,
  pub readonly board: Board,
  pub readonly brackets: Brackets,
}

// Returns none if the game needs the plain table.
pub fn Prices.new(game: Game, size: Size) -> Prices? {
  if not solver.suits(game, size) { return none }

  deal = try Deal.new(game.cards.size, size)
  board = Board.new(game.trails, game.cards)
  Prices { brackets: Brackets.new(board, deal), deal, board }
}

// Returns the costs of the hands whose numbers are in `first..end`, with none for an impossible
// one.
pub fn Prices.costs(self, first: Size, end: Size) -> List<u16?> {
  var costs = List<u16?>(), open = List<Size>(), lineups = List<Lineup>()
  @deal.each_hand(first, end, hand => {
    if not @board.is_possible(hand) { return costs.push(none) }

    bracket = @brackets.around(hand)
    if bracket.low != bracket.high {
      open.push(costs.size)
      lineups.push(@board.lineup(hand))
    }

    costs.push(bracket.low)
  })

  for i, cost in solver.costs(@board.map, lineups) { costs[open[i]] = cost }
  costs
}
