import random
import ./model
import ./pricer { Pricer }
import ./trails { Segment }

// Checks each card against the definitions. Where cards have several hands, only one set
// of rewards breaks even, so that settles what's fair.
fn expect_true_appraisals(game: Game, size: Size, price: fn([Size]) -> Int?) {
  found = appraise(game, size)
  expect found.size == game.cards.size
  priced = model.all_hands(game.cards.size, size).filter_map(hand => (copy hand, try price(hand)))
  for card, appraisal in found {
    its_hands = priced.filter(((hand, _)) => hand.has(card))
    expect appraisal.cost == price([card]) and appraisal.hands == its_hands.size
    if its_hands.is_empty() {
      expect appraisal.fair is none and appraisal.profit is none
      continue
    }

    var fair_profit = whole(0)
    for (hand, cost) in its_hands {
      fair_profit = plus(fair_profit, whole(-cost))
      for other in hand {
        fair_profit = plus(fair_profit, found[other].fair else panic("it has a hand"))
      }
    }

    expect fair_profit.numerator == 0
    if its_hands is [(_, cost)] { expect is_ratio(appraisal.fair, cost, size) }

    if its_hands.any(((hand, _)) => hand.any(other => game.cards[other].reward is none)) {
      expect appraisal.profit is none
    } else {
      profit = its_hands.sum(((hand, cost)) => model.hand_reward(game.cards, hand) - cost)
      expect is_ratio(appraisal.profit, profit, its_hands.size)
    }
  }
}

fn whole(number: Int) -> Fraction { Fraction { numerator: number, denominator: 1 } }

fn plus(one: Fraction, other: Fraction) -> Fraction {
  numerator = Int(one.numerator * other.denominator + other.numerator * one.denominator)
  denominator = Int(one.denominator * other.denominator)
  common = numerator.gcd(denominator)
  Fraction { numerator: numerator / common, denominator: denominator / common }
}

fn is_ratio(found: Fraction?, numerator: Int, denominator: Int) -> Bool {
  found is some(fraction) and fraction.numerator * denominator == fraction.denominator * numerator
}

// In half of the decks, one card has no reward.
fn draw_most_rewards(edit rng: random.Rng, edit deck: [Card]) {
  model.draw_rewards(edit rng, edit deck)
  if rng.below(2) == 0 { deck[rng.below(deck.size)].reward = none }
}

test "on two islands, every card that has hands breaks even at the fair rewards" (seed: u64) {
  set_time_limit(120s)
  var rng = random.new(seed)
  var game = model.draw_game(edit rng)
  other = model.draw_game(edit rng)
  for segment in other.trails.segments.first_items(4) {
    (from, to) = (segment.from + model.place_count, segment.to + model.place_count)
    game.trails.place_count = 2 * model.place_count
    game.trails.segments.push(Segment { ..segment, id: game.trails.segments.size, from, to })
  }

  for card in other.cards {
    game.cards.push(Card { ..card, sites: card.sites.map(site => site + model.place_count) })
  }

  rng.shuffle(edit game.cards)
  draw_most_rewards(edit rng, edit game.cards)
  var pricer = Pricer.new(game.trails)
  for size in 1..=5 {
    expect_true_appraisals(game, size, hand => pricer.hand_cost(game.cards, hand))
  }
}

test "so does every card on a board, where the pruned table prices them" (seed: u64) {
  set_time_limit(120s)
  var rng = random.new(seed)
  var game = model.draw_board_game(edit rng)
  draw_most_rewards(edit rng, edit game.cards)
  var pricer = Pricer.new(game.trails)
  expect_true_appraisals(game, 1 + rng.below(3), hand => pricer.hand_cost(game.cards, hand))
}
