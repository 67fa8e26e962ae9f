// Prices each card alone, with either table. A card that's impossible has none.
import ./board { Board }
import ./game { Card, Game }
import ./hands { sites_on }
import ./limit { has_too_large }
import ./pricer { Pricer }
import ./roster { Roster }
import ./solver { Solver }
import ./theory/cheapest { price }
import ./trails { Trails }

pub spec fn are_card_costs(trails: Trails, deck: [Card], costs: [Int?]) -> Bool {
  costs.size == deck.size
    and every card, cost in costs { cost == price(trails, sites_on(deck, [card])) }
}

pub fn by_pruned_table(board: Board) -> List<Int?> {
  claim are_card_costs(board.map.trails, board.deck, result)

  var possible = List<Size>(), rosters = List<Roster>()
  for card in 0..board.deck.size {
    invariant possible.size == rosters.size
      and every i, one in possible { one < card and board.has_roster(rosters[i], [one]) }
    invariant every earlier in 0..card { possible.has(earlier) or board.price([earlier]) is none }

    if not board.is_possible([card]) { continue }
    possible.push(card)
    rosters.push(board.roster([card]))
  }

  var costs = List<Int?>.filled(board.deck.size, none)
  for i, cost in Solver.new(board.map).costs(rosters) {
    invariant costs.size == board.deck.size
      and every card, known in costs { possible[i..].has(card) or known == board.price([card]) }

    costs[possible[i]] = Int(cost)
  }

  costs
}

pub fn by_plain_table(edit pricer: Pricer, game: Game) -> List<Int?> {
  proved require pricer.trails() == game.trails
  claim pricer.trails() == game.trails
  claim if succeeds {
    are_card_costs(game.trails, game.cards, result)
  } else {
    has_too_large(game, 1)
  }

  var costs = List<Int?>()
  for card in 0..game.cards.size { costs.push(pricer.hand_cost(game.cards, [card])) }
  costs
}
