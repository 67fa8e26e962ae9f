// Each card's fair reward, and the average profit of its hands with the deck's own rewards. A
// card's hands are the possible ones that hold it.
import ./fraction { Fraction }
import ./game { Card, Game }
import ./payouts { reward_of }
import ./price_list { PriceList }
import ./trails { Place, piece_of }

pub data Appraisal { cost: Int?, hands: Int, fair: Fraction?, profit: Fraction? }

// Returns one for each card, in the deck's order.
pub fn appraise(game: Game, size: Size) -> List<Appraisal> {
  var list = PriceList.new(game, size)
  tallies = tally_hands(game.cards, edit list)
  fair = fair_rewards(game, size, tallies)

  // A hand of one card has been priced already, which may have taken minutes.
  alone = if size == 1 { tallies.map(tally => tally.only_cost()) } else { list.card_costs() }
  List.filled_by(game.cards.size, card => {
    tally = tallies[card]
    Appraisal { cost: alone[card], hands: tally.hands, fair: fair[card], profit: tally.average() }
  })
}

// One card's hands, added up. `profit` is none if a card in one of them has no reward.
data Tally { hands: Int = 0, cost: i128 = 0, profit: i128? = 0 }

fn Tally.add(edit self, cost: Int, reward: Int?) {
  @hands += 1
  @cost += cost
  @profit = match (@profit, reward) {
    (some(earlier), some(paid)) => earlier + paid - cost
    else => none
  }
}

fn Tally.only_cost(self) -> Int? {
  if @hands == 0 { none } else { Int(@cost) }
}

fn Tally.average(self) -> Fraction? {
  if @hands <= 0 { return none }
  Fraction { numerator: try @profit, denominator: @hands }
}

fn tally_hands(deck: [Card], edit list: PriceList) -> List<Tally> {
  var tallies = List.filled(deck.size, Tally {})
  while not list.is_done {
    if list.cost() is some(cost) {
      reward = reward_of(deck, list.hand)
      for card in list.hand { tallies[card].add(cost, reward) }
    }

    list.advance()
  }

  tallies
}

// The cards that lie in one piece of the map. Any of them make a possible hand together, and none
// makes one with a card from elsewhere. `cost` adds up their tallies' costs.
data Zone { cards: Int = 0, cost: i128 = 0 }

fn fair_rewards(game: Game, size: Size, tallies: [Tally]) -> List<Fraction?> {
  pieces = game.trails.pieces()
  homes = game.cards.map(card => piece_of(pieces, card.sites))
  var zones = List.filled(pieces.size, Zone {})
  for card, home in homes {
    edit zone = zones[home else continue]
    zone.cards += 1
    zone.cost += tallies[card].cost
  }

  List.filled_by(homes.size, card => fair_reward(size, tallies[card], zones[try homes[card]]))
}

// Breaking even gives one equation for each card of the zone. Every two of its cards share equally
// many hands, so those solve to this formula, with no search.
fn fair_reward(size: Size, tally: Tally, zone: Zone) -> Fraction? {
  if tally.hands == 0 { return none }
  if zone.cards == size { return Fraction { numerator: tally.cost, denominator: size } }

  Fraction {
    numerator: tally.cost * size * (zone.cards - 1) - zone.cost * (size - 1),
    denominator: i128(tally.hands) * size * (zone.cards - size),
  }
}
