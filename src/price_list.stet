// The cost of every possible hand, for reports that add them up and so needn't keep them. It picks
// its table as `hands` does.
import ./board { Board }
import ./game { Card, Game }
import ./hands { Hand }
import ./pricer { Pricer }
import ./prices { Prices }
import ./roster { Roster }
import ./solver

pub type PriceList { pub readonly game: read Game, pub readonly size: Size, source: Source }

type Source = pruned(Batches) | plain(Pricer)

// `costs` are those of the hands from number `first` on, which the cores priced together.
type Batches { prices: Prices, page_size: Size, first: Size = 0, costs: List<u16?> = [] }

pub fn PriceList.new(game: Game, size: Size, page_size: Size = 512) -> PriceList {
  require 1 <= size <= game.cards.size

  source: Source = match Prices.new(game, size) {
    some(prices) => :pruned(Batches { prices, page_size })
    none => :plain(Pricer.new(game.trails))
  }

  PriceList { game, size, source }
}

// Calls `visit` with each hand's number, its cards and its cost, in the order of `hands`. An
// impossible hand's cost is none.
pub inline fn PriceList.each_hand(edit self, visit: fn(Size, [Size], Int?)) {
  var hand: Hand = List.filled_by(@size, card => card), number: Size = 0
  loop {
    visit(number, hand, @cost(number, hand))
    if not hands.advance(edit hand, @game.cards.size) { return }
    number += 1
  }
}

fn PriceList.cost(edit self, number: Size, hand: [Size]) -> Int? {
  match edit @source {
    :pruned(batches) => batches.cost(number)
    :plain(pricer) => pricer.hand_cost(@game.cards, hand)
  }
}

fn Batches.cost(edit self, number: Size) -> Int? {
  if not (@first <= number < @first + @costs.size) {
    @costs = @prices.next_costs(number, @page_size)
    @first = number
  }

  @costs[number - @first].map(narrow => Int(narrow))
}

// Returns each card's cost alone. It uses the hands' table, since a new one can take minutes to set
// up.
pub fn PriceList.card_costs(edit self) -> List<Int?> {
  match edit @source {
    :pruned(batches) => pruned_card_costs(batches.prices.board)
    :plain(pricer) => plain_card_costs(edit pricer, @game.cards)
  }
}

fn pruned_card_costs(board: Board) -> List<Int?> {
  var possible = List<Size>(), rosters = List<Roster>()
  for card in 0..board.deck.size {
    if not board.is_possible([card]) { continue }
    possible.push(card)
    rosters.push(board.roster([card]))
  }

  var costs = List<Int?>.filled(board.deck.size, none)
  for i, cost in solver.costs(board.map, rosters) { costs[possible[i]] = Int(cost) }
  costs
}

fn plain_card_costs(edit pricer: Pricer, deck: [Card]) -> List<Int?> {
  var costs = List<Int?>()
  for card in 0..deck.size { costs.push(pricer.hand_cost(deck, [card])) }
  costs
}
