// What a hand's profit is.
import ../game { Card, Game }
import ../hands { hand_price }

pub spec fn has_rewards(deck: [Card], hand: [Size]) -> Bool {
  every card in hand { deck.get(card)?.reward is not none }
}

pub spec fn rewards_on(deck: [Card], hand: [Size]) -> Int {
  hand.sum(card => Int(deck.get(card)?.reward else 0))
}

// The sum of its cards' rewards, less its true price. An impossible hand has none.
pub spec fn true_profit(game: Game, hand: [Size]) -> Int? {
  cost = hand_price(game, hand) else return none
  rewards_on(game.cards, hand) - cost
}

// A card's hands are those that hold it and aren't impossible.
pub spec fn is_its_hand(game: Game, card: Size, hand: [Size]) -> Bool {
  hand.has(card) and hand_price(game, hand) is not none
}

// This and the next two add up those of `hands` that are the card's.
pub spec fn count_for(game: Game, card: Size, hands: [List<Size>]) -> Int {
  hands.count(hand => is_its_hand(game, card, hand))
}

pub spec fn cost_for(game: Game, card: Size, hands: [List<Size>]) -> Int {
  hands.sum(hand => if is_its_hand(game, card, hand) { hand_price(game, hand) else 0 } else { 0 })
}

// It's none if a card in one of them has no reward.
pub spec fn profit_for(game: Game, card: Size, hands: [List<Size>]) -> Int? {
  if hands.any(hand => is_its_hand(game, card, hand) and not has_rewards(game.cards, hand)) {
    return none
  }

  hands.sum(hand => if is_its_hand(game, card, hand) { true_profit(game, hand) else 0 } else { 0 })
}
