import random
import ./model

test "the counts and the lists are the model's, whatever the top is" (seed: u64) {
  var rng = random.new(seed)
  var game = model.draw_game(edit rng)
  model.draw_rewards(edit rng, edit game.cards)
  size = 1 + rng.below(model.deck_size)
  hands = model.all_hands(model.deck_size, size)
  var all = List<Payout>()
  for number, hand in hands {
    cost = model.hand_cost(game.cards, game.trails.segments, hand) else continue
    all.push(Payout { number, reward: model.hand_reward(game.cards, hand), cost })
  }

  over = all.filter(one => one.reward > one.cost).sorted_by(one => one.cost - one.reward)
  under = all.filter(one => one.reward < one.cost).sorted_by(one => one.reward - one.cost)
  for top in [1, 2, Int.max_value()] {
    found = find(game, size, top)
    expect found.overpaid.count == over.size and found.overpaid.kept == over.first_items(top)
    expect found.underpaid.count == under.size and found.underpaid.kept == under.first_items(top)
    expect found.even == all.count(one => one.reward == one.cost)
    expect found.impossible == hands.size - all.size
  }
}

// Few different rewards make many ties, and the list is trimmed many times.
test "a shortlist keeps the start of the whole ranking, and little else" (seed: u64) {
  var rng = random.new(seed)
  spread = [1, 3, 1000][rng.below(3)]
  all = List.filled_by(60, number => Payout { number, reward: 1 + rng.below(spread), cost: 0 })
  top = 1 + rng.below(12)
  var shortlist = Shortlist { top }
  for payout in all {
    shortlist.add(payout)
    expect shortlist.kept.size <= 2 * top + 1
  }

  shortlist.trim()
  expect shortlist.count == 60
  expect shortlist.kept == all.sorted_by(one => -one.reward).first_items(top)
}

test "the first card that has no reward is named, and a reward of 0 will do" {
  deck: List<Card> = [
    Card { name: "A", sites: [], reward: 0 },
    Card { name: "B", sites: [] },
    Card { name: "C", sites: [] },
  ]
  check_rewards(deck[..1])
  expect check_rewards(deck) fails NoReward { card_name: "B" }
}
