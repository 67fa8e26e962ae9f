// Each card's fair reward, and the average profit of its hands with the deck's own rewards. A
// card's hands are the possible ones that hold it.
import ./card_costs { are_card_costs }
import ./fraction { Fraction }
import ./game { Card, Game }
import ./hands { hand_price, sites_on }
import ./limit { has_too_large }
import ./payouts { reward_of }
import ./price_list { PriceList }
import ./theory/cheapest
import ./theory/dictionary { all_hands, is_hand }
import ./theory/fairness { breaks_even, is_formula }
import ./theory/pieces { connects, piece }
import ./theory/profit { cost_for, count_for, has_rewards, is_its_hand, profit_for, rewards_on }
import ./theory/shares
import ./trails { Place, piece_of }

part proofs/rewards

pub data Appraisal { cost: Int?, hands: Int, fair: Fraction?, profit: Fraction? }

// It has the card's true price, the number of its hands and their true average profit.
spec fn Appraisal.is_true(self, game: Game, card: Size, hands: [List<Size>]) -> Bool {
  @cost == hand_price(game, [card])
    and @hands == count_for(game, card, hands)
    and if @hands > 0 and profit_for(game, card, hands) is some(total) {
      @profit is some(average) and average.numerator == total and average.denominator == @hands
    } else {
      @profit is none
    }
}

// Just the cards that have hands have a reward, and each of those breaks even.
spec fn are_fair(rewards: [Fraction?], game: Game, hands: [List<Size>]) -> Bool {
  rewards.size == game.cards.size and every card, reward in rewards {
    if count_for(game, card, hands) > 0 {
      breaks_even(game, card, rewards, hands)
    } else {
      reward is none
    }
  }
}

// Returns one for each card, in the deck's order.
pub fn appraise(game: Game, size: Size) -> List<Appraisal> {
  spec all = all_hands(0, game.cards.size, size)

  claim if fails { has_too_large(game, size) or has_too_large(game, 1) }
  claim if succeeds {
    result.size == game.cards.size and every card, one in result { one.is_true(game, card, all) }
  }

  claim if succeeds { are_fair(result.map(one => one.fair), game, all) }

  var list = PriceList.new(game, size)
  tallies = tally_hands(game, edit list)
  fair = fair_rewards(game, size, tallies)

  // A hand of one card has been priced already, which may have taken minutes.
  alone = if size == 1 { only_costs(game, tallies) } else { list.card_costs() }
  List.filled_by(game.cards.size, card => {
    tally = tallies[card]
    Appraisal { cost: alone[card], hands: tally.hands, fair: fair[card], profit: tally.average() }
  })
}

// One card's hands, added up. `profit` is none if a card in one of them has no reward.
data Tally { hands: Int = 0, cost: i128 = 0, profit: i128? = 0 }

fn Tally.add(edit self, cost: Int, reward: Int?) {
  @hands += 1
  @cost += cost
  @profit = match (@profit, reward) {
    (some(earlier), some(paid)) => earlier + paid - cost
    else => none
  }
}

fn Tally.average(self) -> Fraction? {
  if @hands == 0 { return none }
  Fraction { numerator: try @profit, denominator: @hands }
}

fn tally_hands(game: Game, edit list: PriceList) -> List<Tally> {
  spec all = all_hands(0, game.cards.size, (old list).size)

  proved require list.game == game, list.number == 0
  claim list.game == game
  claim if succeeds { add_up(result, game, all) } else { has_too_large(game, old list.size) }

  var tallies = List.filled(game.cards.size, Tally {})
  while not list.is_done {
    invariant list.game == game
      and list.size == old list.size
      and add_up(tallies, game, all[..list.number])

    spec earlier = tallies
    reward = reward_of(game.cards, list.hand)
    if list.cost() is some(cost) { add_hand(edit tallies, list.hand, cost, reward) }
    prove every card, tally in tallies { tally.adds_up(game, card, all[..list.number + 1]) } by {
      one_more_hand(game, card, all, list.number, earlier[card], tally, reward)
    }

    list.advance()
  }

  tallies
}

fn add_hand(edit tallies: [Tally], hand: [Size], cost: Int, reward: Int?) {
  proved require is_hand(0, tallies.size, hand.size, hand)
  claim every card, tally in tallies {
    if hand.has(card) {
      tally.follows((old tallies)[card], cost, reward)
    } else {
      tally == (old tallies)[card]
    }
  }

  for card in hand { tallies[card].add(cost, reward) }
}

// The tallies are those of hands of one card.
fn only_costs(game: Game, tallies: [Tally]) -> List<Int?> {
  proved require add_up(tallies, game, all_hands(0, game.cards.size, 1))
  claim are_card_costs(game.trails, game.cards, result)

  prove every card, tally in tallies {
    if hand_price(game, [card]) is some(cost) {
      tally.hands == 1 and tally.cost == cost
    } else {
      tally.hands == 0
    }
  } by {
    alone_is_its_hand(game, card, 0)
  }

  tallies.map(tally => if tally.hands == 0 { none } else { Int(tally.cost) })
}

// The cards that lie in one piece of the map. Any of them make a possible hand together, and none
// makes one with a card from elsewhere. `cost` adds up their tallies' costs.
data PieceTotal { cards: Int = 0, cost: i128 = 0 }

fn fair_rewards(game: Game, size: Size, tallies: [Tally]) -> List<Fraction?> {
  spec all = all_hands(0, game.cards.size, size)

  proved require size > 0, add_up(tallies, game, all)
  claim are_fair(result, game, all)

  pieces = pieces_of_cards(game)
  totals = totals_by_piece(pieces, tallies, game.trails.place_count)
  fair =
    List.filled_by(pieces.size, card => fair_reward(size, tallies[card], totals[try pieces[card]]))
  prove every card, reward in fair {
    if count_for(game, card, all) > 0 { breaks_even(game, card, fair, all) } else { reward is none }
  } by {
    is_fair(game, size, pieces, tallies, totals, fair, card)
  }

  fair
}

// Returns the piece of the map that each card lies in, or none for a card that's impossible.
fn pieces_of_cards(game: Game) -> List<Place?> {
  claim are_pieces_of_cards(game, result)

  by_place = game.trails.pieces()
  game.cards.map(card => piece_of(by_place, card.sites))
}

fn totals_by_piece(pieces: [Place?], tallies: [Tally], place_count: Size) -> List<PieceTotal> {
  proved require pieces.size == tallies.size
  claim are_piece_totals(result, pieces, tallies, pieces.size)

  var totals = List.filled(place_count, PieceTotal {})
  for card, found in pieces {
    edit total = totals[found else continue]
    total.cards += 1
    total.cost += tallies[card].cost
  }

  totals
}

// Breaking even gives one equation for each card of the piece. Every two of its cards share equally
// many hands, so those solve to this formula, with no search.
fn fair_reward(size: Size, tally: Tally, total: PieceTotal) -> Fraction? {
  proved require tally.hands >= 0
  claim is_formula(result, size, tally.hands, tally.cost, total.cards, total.cost)

  if tally.hands == 0 { return none }
  if total.cards == size { return Fraction { numerator: tally.cost, denominator: size } }

  Fraction {
    numerator: tally.cost * size * (total.cards - 1) - total.cost * (size - 1),
    denominator: i128(tally.hands) * size * (total.cards - size),
  }
}
