// Why the tallies hold each card's hands.
part of rewards

spec fn Tally.adds_up(self, game: Game, card: Size, hands: [List<Size>]) -> Bool {
  @hands == count_for(game, card, hands)
    and @cost == cost_for(game, card, hands)
    and match profit_for(game, card, hands) {
      some(total) => @profit is some(profit) and profit == total
      none => @profit is none
    }
}

spec fn add_up(tallies: [Tally], game: Game, hands: [List<Size>]) -> Bool {
  tallies.size == game.cards.size
    and every card, tally in tallies { tally.adds_up(game, card, hands) }
}

// `tally` is `earlier` with a hand of this cost and reward added.
spec fn Tally.follows(self, earlier: Tally, cost: Int, reward: Int?) -> Bool {
  @hands == earlier.hands + 1
    and @cost == earlier.cost + cost
    and if earlier.profit is some(before) and reward is some(paid) {
      @profit is some(after) and after == before + paid - cost
    } else {
      @profit is none
    }
}

proof fn one_more_hand(
  game: Game,
  card: Size,
  hands: [List<Size>],
  at: Int,
  earlier: Tally,
  later: Tally,
  reward: Int?,
) {
  require 0 <= at < hands.size, earlier.adds_up(game, card, hands[..at])
  require if is_its_hand(game, card, hands[at]) {
    later.follows(earlier, hand_price(game, hands[at]) else 0, reward)
      and reward
        == if has_rewards(game.cards, hands[at]) { rewards_on(game.cards, hands[at]) } else { none }
  } else {
    later == earlier
  }

  claim later.adds_up(game, card, hands[..at + 1])
}

// Of the hands of one card, only its own can be among a card's hands.
proof fn alone_is_its_hand(game: Game, card: Size, first: Size) {
  spec hands = all_hands(first, game.cards.size, 1)

  require first <= game.cards.size, card < game.cards.size
  decreases game.cards.size - first

  claim if first <= card and hand_price(game, [card]) is some(cost) {
    count_for(game, card, hands) == 1 and cost_for(game, card, hands) == cost
  } else {
    count_for(game, card, hands) == 0 and cost_for(game, card, hands) == 0
  }

  if first < game.cards.size {
    alone_is_its_hand(game, card, first + 1)
    prove hands == [[first]] + all_hands(first + 1, game.cards.size, 1)
  }
}
