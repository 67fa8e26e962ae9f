// The cost of every possible hand, for reports that add them up and so needn't keep them. It picks
// its table as `hands` does.
import ./card_costs { are_card_costs }
import ./game { Game }
import ./hands { Hand, hand_price }
import ./limit { has_too_large }
import ./method { Method }
import ./pricer { Pricer }
import ./prices { Prices }
import ./theory/dictionary { all_hands, is_hand, number_of, ways }

// It's at one hand at a time, in the order of `hands`, until it's done.
pub type PriceList {
  pub readonly game: read Game,
  pub readonly size: Size,
  pub readonly number: Size = 0,
  pub readonly hand: Hand,
  pub readonly is_done: Bool = false,
  source: Source,
}
  claim @size > 0 and is_hand(0, @game.cards.size, @size, @hand)
  claim if @is_done {
    @number == ways(@game.cards.size, @size)
  } else {
    @number == number_of(@game.cards.size, @hand)
      and all_hands(0, @game.cards.size, @size).get(@number) == @hand
  }
  claim match @source {
    :pruned(batches) => batches.prices.board.map.trails == @game.trails
      and batches.prices.board.deck == @game.cards
      and batches.prices.deal.size == @size
    :plain(pricer) => pricer.trails() == @game.trails
  }

type Source = pruned(Batches) | plain(Pricer)

// `costs` are those of the hands from number `first` on, which the cores priced together.
type Batches { prices: Prices, first: Size = 0, costs: List<u16?> = [] }
  claim every i, cost in @costs { cost.map(narrow => Int(narrow)) == @prices.price(@first + i) }

pub fn PriceList.new(game: Game, size: Size) -> PriceList {
  require 1 <= size <= game.cards.size
  claim result.game == game and result.size == size and result.number == 0

  source: Source = match Method.choose(game, size) {
    :pruned(prices) => :pruned(Batches { prices })
    :plain(room) => :plain(Pricer.new(game.trails, room))
  }

  hand: Hand = List.filled_by(size, card => card)
  proof dictionary.run_comes_first(game.cards.size, 0, hand)
  proof dictionary.none_is_missing(game.cards.size, size, hand)
  PriceList { game, size, hand, source }
}

// Returns the cost of the hand that it's at, or none if that's impossible.
pub fn PriceList.cost(edit self) -> Int? {
  proved require not @is_done
  claim self == PriceList { ..old self, source: @source }
  claim if succeeds { result == hand_price(@game, @hand) } else { has_too_large(@game, @size) }

  match edit @source {
    :pruned(batches) => batches.cost(@number)
    :plain(pricer) => pricer.hand_cost(@game.cards, @hand)
  }
}

pub fn PriceList.advance(edit self) {
  proved require not @is_done
  claim @game == old @game and @size == old @size and @number == old @number + 1

  @is_done = not hands.advance(edit @hand, @game.cards.size)
  @number += 1
  proof dictionary.none_is_missing(@game.cards.size, @size, @hand)
}

fn Batches.cost(edit self, number: Size) -> Int? {
  claim result == @prices.price(number) and @prices == old @prices

  if not (@first <= number < @first + @costs.size) {
    @costs = @prices.next_costs(number)
    @first = number
  }

  @costs[number - @first].map(narrow => Int(narrow))
}

// Returns each card's cost alone. It uses the hands' table, since a new one can take minutes to set
// up.
pub fn PriceList.card_costs(edit self) -> List<Int?> {
  claim if succeeds {
    are_card_costs(@game.trails, @game.cards, result)
  } else {
    has_too_large(@game, 1)
  }

  match edit @source {
    :pruned(batches) => card_costs.by_pruned_table(batches.prices.board)
    :plain(pricer) => card_costs.by_plain_table(edit pricer, @game)
  }
}
