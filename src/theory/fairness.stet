// What it means for a card to break even, and why the formula for fair rewards makes it so.
import ../fraction { Fraction }
import ../game { Game }
import ../hands { hand_price }
import ./dictionary { all_hands, ways }
import ./profit { cost_for, count_for, is_its_hand }
import ./shares { lies_inside, total_inside, weighs_only, weight_of }

// If the cards paid these rewards, the card's hands would earn exactly what they cost. The cards in
// those hands have one denominator, so both sides are multiplied by it.
pub spec fn breaks_even(game: Game, card: Size, rewards: [Fraction?], hands: [List<Size>]) -> Bool {
  own = (rewards.get(card) else none) else return false
  weight_for(game, card, numerators(rewards), hands)
      == own.denominator * cost_for(game, card, hands)
    and every hand in hands {
      if is_its_hand(game, card, hand) {
        every other in hand {
          other < rewards.size and rewards[other]?.denominator == own.denominator
        }
      }
    }
}

spec fn numerators(rewards: [Fraction?]) -> [Int] {
  rewards.map(reward => reward?.numerator else 0)
}

spec fn weight_for(game: Game, card: Size, weights: [Int], hands: [List<Size>]) -> Int {
  hands.sum(hand => if is_its_hand(game, card, hand) { weight_of(weights, hand) } else { 0 })
}

// A hand that has one of the cards that are inside is possible just if it has no others.
pub spec fn is_piece(game: Game, inside: [Bool], hands: [List<Size>]) -> Bool {
  inside.size == game.cards.size <= 1 << 48 and every hand in hands {
    every card in hand {
      if inside.get(card) == true {
        (hand_price(game, hand) is not none) == lies_inside(inside, hand)
      }
    }
  }
}

// The card's hands have this count and cost, and its piece has these `cards`, whose hands cost
// `total`.
pub spec fn is_formula(
  reward: Fraction?,
  size: Int,
  count: Int,
  cost: Int,
  cards: Int,
  total: Int,
) -> Bool {
  fair = reward else return count == 0
  if cards == size {
    count > 0 and fair.numerator == cost and fair.denominator == size
  } else {
    count > 0
      and fair.numerator == cost * size * (cards - 1) - total * (size - 1)
      and fair.denominator == count * size * (cards - size)
  }
}

// `costs` has what each card's hands cost, for the cards that are inside.
pub proof fn formula_breaks_even(
  game: Game,
  size: Size,
  inside: [Bool],
  costs: [Int],
  rewards: [Fraction?],
  card: Size,
) {
  spec all = all_hands(0, game.cards.size, size)
  spec cards = inside.count(is_inside => is_inside)

  require size > 0,
    is_piece(game, inside, all),
    weighs_only(inside, costs),
    rewards.size == inside.size
  require inside.get(card) == true, count_for(game, card, all) > 0
  require every other, is_inside in inside {
    if is_inside {
      costs[other] == cost_for(game, other, all)
        and is_formula(
          rewards[other],
          size,
          count_for(game, other, all),
          costs[other],
          cards,
          costs.sum(),
        )
    }
  }

  claim breaks_even(game, card, rewards, all)

  count = ways(cards - 1, size - 1)
  prove every other, is_inside in inside {
    if is_inside { count_for(game, other, all) == count }
  } by {
    its_hands_weigh(game, size, inside, costs, costs, other)
  }

  if cards == size {
    prove every other, is_inside in inside {
      if is_inside { costs[other] == costs[card] }
    } by {
      share_one_hand(game, size, inside, card, other, all)
    }
  }

  // In both cases, each numerator is `scale` times its card's cost, and `shift` more.
  (scale, shift) = if cards == size {
    (0, costs[card])
  } else {
    (size * (cards - 1), -costs.sum() * (size - 1))
  }

  weights = scaled(inside, costs, scale, shift)
  prove every other, is_inside in inside {
    if is_inside { weights[other] == numerators(rewards)[other] }
  }

  its_hands_weigh(game, size, inside, numerators(rewards), weights, card)
  if cards == size {
    comes_to_one_hand(size, costs[card], weights.sum())
  } else {
    comes_to_its_cost(cards, size, costs[card], costs.sum(), weights[card], weights.sum())
  }
}

proof fn comes_to_one_hand(size: Int, cost: Int, total_weight: Int) {
  require size > 0, total_weight == cost * size

  claim ways(size - 1, size - 1) * total_weight - ways(size - 2, size - 1) * (total_weight - cost)
    == size * cost

  dictionary.all_cards_one_way(size - 1)
}

proof fn comes_to_its_cost(
  cards: Int,
  size: Int,
  cost: Int,
  total: Int,
  weight: Int,
  total_weight: Int,
) {
  spec count = ways(cards - 1, size - 1)

  require cards > size > 0
  require weight == size * (cards - 1) * cost - total * (size - 1)
  require total_weight == size * (cards - 1) * total - total * (size - 1) * cards

  claim count * total_weight - ways(cards - 2, size - 1) * (total_weight - weight)
    == count * size * (cards - size) * cost

  // The other cards' weights have a factor of `cards - 1`, which the lemma turns into `count`.
  prove total_weight - weight == (cards - 1) * (total - size * cost)
  shares.leaves_one_out(cards - 1, size - 1)
}

spec fn scaled(inside: [Bool], costs: [Int], scale: Int, shift: Int) -> [Int] {
  claim if weighs_only(inside, costs) {
    weighs_only(inside, result)
      and result.sum() == scale * costs.sum() + shift * inside.count(is_inside => is_inside)
      and every card, weight in result { not inside[card] or weight == scale * costs[card] + shift }
  }

  at = inside.size - 1
  if at < 0 or costs.size != inside.size { return [] }
  scaled(inside[..at], costs[..at], scale, shift)
    + [if inside[at] { scale * costs[at] + shift } else { 0 }]
}

// A card's hands are those of its piece, less those of the piece without it.
proof fn its_hands_weigh(
  game: Game,
  size: Size,
  inside: [Bool],
  weights: [Int],
  own: [Int],
  card: Size,
) {
  spec all = all_hands(0, game.cards.size, size)
  spec cards = inside.count(is_inside => is_inside)

  require size > 0,
    is_piece(game, inside, all),
    inside.get(card) == true,
    agree_inside(inside, weights, own)

  claim count_for(game, card, all) == ways(cards - 1, size - 1)
  claim weight_for(game, card, weights, all)
    == ways(cards - 1, size - 1) * own.sum() - ways(cards - 2, size - 1) * (own.sum() - own[card])

  shares.each_weighs_alike(inside, own, 0, 0, size)
  shares.each_weighs_alike(inside, own, 1, 0, size)
  shares.each_weighs_alike(inside.with_item_at(card, false), own.with_item_at(card, 0), 0, 0, size)
  shares.each_weighs_alike(inside.with_item_at(card, false), own.with_item_at(card, 0), 1, 0, size)
  with_less_without(game, inside, weights, own, 0, card, all)
  with_less_without(game, inside, weights, own, 1, card, all)
}

spec fn agree_inside(inside: [Bool], weights: [Int], own: [Int]) -> Bool {
  weighs_only(inside, own)
    and weights.size == own.size
    and every card, weight in own { not inside[card] or weight == weights[card] }
}

proof fn with_less_without(
  game: Game,
  inside: [Bool],
  weights: [Int],
  own: [Int],
  base: Int,
  card: Size,
  hands: [List<Size>],
) {
  require is_piece(game, inside, hands),
    inside.get(card) == true,
    agree_inside(inside, weights, own)

  claim base * count_for(game, card, hands) + weight_for(game, card, weights, hands)
    == total_inside(inside, own, base, hands)
      - total_inside(inside.with_item_at(card, false), own.with_item_at(card, 0), base, hands)

  if hands.last() is some(last) {
    with_less_without(game, inside, weights, own, base, card, hands[..hands.size - 1])
    prove if lies_inside(inside, last) { weight_of(weights, last) == weight_of(own, last) }
    prove last.has(card) or weight_of(own.with_item_at(card, 0), last) == weight_of(own, last)
  }
}

// In a piece that has just enough cards for one hand, they all have the same hands.
proof fn share_one_hand(
  game: Game,
  size: Size,
  inside: [Bool],
  card: Size,
  other: Size,
  hands: [List<Size>],
) {
  require is_piece(game, inside, hands), inside.count(is_inside => is_inside) == size
  require inside.get(card) == true, inside.get(other) == true
  require every hand in hands { dictionary.is_hand(0, inside.size, size, hand) }

  claim cost_for(game, card, hands) == cost_for(game, other, hands)

  if hands.last() is some(last) {
    share_one_hand(game, size, inside, card, other, hands[..hands.size - 1])
    if lies_inside(inside, last) {
      if not last.has(card) {
        shares.needs_enough_cards(inside.with_item_at(card, false), inside.size, last)
      }

      if not last.has(other) {
        shares.needs_enough_cards(inside.with_item_at(other, false), inside.size, last)
      }
    }
  }
}
