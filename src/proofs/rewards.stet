// Why the tallies hold each card's hands, and the pieces' totals are those that the formula needs.
part of rewards

spec fn Tally.adds_up(self, game: Game, card: Size, hands: [List<Size>]) -> Bool {
  @hands == count_for(game, card, hands)
    and @cost == cost_for(game, card, hands)
    and match profit_for(game, card, hands) {
      some(total) => @profit is some(profit) and profit == total
      none => @profit is none
    }
}

spec fn add_up(tallies: [Tally], game: Game, hands: [List<Size>]) -> Bool {
  tallies.size == game.cards.size
    and every card, tally in tallies { tally.adds_up(game, card, hands) }
}

// `tally` is `earlier` with a hand of this cost and reward added.
spec fn Tally.follows(self, earlier: Tally, cost: Int, reward: Int?) -> Bool {
  @hands == earlier.hands + 1
    and @cost == earlier.cost + cost
    and if earlier.profit is some(before) and reward is some(paid) {
      @profit is some(after) and after == before + paid - cost
    } else {
      @profit is none
    }
}

proof fn one_more_hand(
  game: Game,
  card: Size,
  hands: [List<Size>],
  at: Int,
  earlier: Tally,
  later: Tally,
  reward: Int?,
) {
  require 0 <= at < hands.size, earlier.adds_up(game, card, hands[..at])
  require if is_its_hand(game, card, hands[at]) {
    later.follows(earlier, hand_price(game, hands[at]) else 0, reward)
      and reward
        == if has_rewards(game.cards, hands[at]) { rewards_on(game.cards, hands[at]) } else { none }
  } else {
    later == earlier
  }

  claim later.adds_up(game, card, hands[..at + 1])
}

// Of the hands of one card, only its own can be among a card's hands.
proof fn alone_is_its_hand(game: Game, card: Size, first: Size) {
  spec hands = all_hands(first, game.cards.size, 1)

  require first <= game.cards.size, card < game.cards.size
  decreases game.cards.size - first

  claim if first <= card and hand_price(game, [card]) is some(cost) {
    count_for(game, card, hands) == 1 and cost_for(game, card, hands) == cost
  } else {
    count_for(game, card, hands) == 0 and cost_for(game, card, hands) == 0
  }

  if first < game.cards.size { alone_is_its_hand(game, card, first + 1) }
}

spec fn are_pieces_of_cards(game: Game, pieces: [Place?]) -> Bool {
  pieces.size == game.cards.size and every card, found in pieces {
    sites = game.cards[card].sites
    not sites.is_empty()
      and found
        == if connects(game.trails.segments, sites) {
          piece(game.trails.segments, sites[0])
        } else {
          none
        }
  }
}

// What the hands of each card before `end` cost, or 0 if it isn't in this piece.
spec fn costs_in(pieces: [Place?], tallies: [Tally], name: Int, end: Int) -> [Int] {
  claim if 0 <= end <= pieces.size == tallies.size {
    result.size == end and every card, cost in result {
      cost == if pieces[card] == name { tallies[card].cost } else { 0 }
    }
  }

  if not (0 < end <= pieces.size == tallies.size) { return [] }
  costs_in(pieces, tallies, name, end - 1)
    + [if pieces[end - 1] == name { tallies[end - 1].cost } else { 0 }]
}

// They add up the cards before `end`.
spec fn are_piece_totals(
  totals: [PieceTotal],
  pieces: [Place?],
  tallies: [Tally],
  end: Int,
) -> Bool {
  0 <= end <= pieces.size
    and (every found in pieces[..end] { found is not some(name) or name < totals.size })
    and every name, total in totals {
      total.cards == pieces[..end].count(found => found == name)
        and total.cost == costs_in(pieces, tallies, name, end).sum()
    }
}

proof fn is_fair(
  game: Game,
  size: Size,
  pieces: [Place?],
  tallies: [Tally],
  totals: [PieceTotal],
  fair: [Fraction?],
  card: Size,
) {
  spec all = all_hands(0, game.cards.size, size)

  require size > 0, card < fair.size == game.cards.size, add_up(tallies, game, all)
  require are_pieces_of_cards(game, pieces), are_piece_totals(totals, pieces, tallies, pieces.size)
  require every other, reward in fair {
    if pieces[other] is some(name) {
      (tally, total) = (tallies[other], totals[name])
      is_formula(reward, size, tally.hands, tally.cost, total.cards, total.cost)
    } else {
      reward is none
    }
  }

  claim if count_for(game, card, all) > 0 {
    breaks_even(game, card, fair, all)
  } else {
    fair[card] is none
  }

  if pieces[card] is some(name) {
    inside = pieces.map(found => found == name)
    prove every hand in all {
      every one in hand {
        if inside.get(one) == true {
          (hand_price(game, hand) is not none) == shares.lies_inside(inside, hand)
        }
      }
    } by {
      needs_one_piece(game, pieces, hand)
    }

    prove inside.count(is_inside => is_inside) == totals[name].cards
    if count_for(game, card, all) > 0 {
      fairness.formula_breaks_even(
        game,
        size,
        inside,
        costs_in(pieces, tallies, name, pieces.size),
        fair,
        card,
      )
    }
  }
}

proof fn needs_one_piece(game: Game, pieces: [Place?], hand: [Size]) {
  require are_pieces_of_cards(game, pieces), every card in hand { card < pieces.size }

  claim (hand_price(game, hand) is not none) == every one in hand {
    every other in hand { pieces[one] is not none and pieces[one] == pieces[other] }
  }

  cheapest.price_is_paid(game.trails, sites_on(game.cards, hand))
  prove every card in game.cards { card.sites.has(card.sites[0]) }
}
