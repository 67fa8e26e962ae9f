// What a hand's profit is.
import ../game { Card, Game }
import ../hands { hand_price }

pub spec fn has_rewards(deck: [Card], hand: [Size]) -> Bool {
  every card in hand { deck.get(card)?.reward is not none }
}

pub spec fn rewards_on(deck: [Card], hand: [Size]) -> Int {
  hand.sum(card => Int(deck.get(card)?.reward else 0))
}

// The sum of its cards' rewards, less its true price. An impossible hand has none.
pub spec fn true_profit(game: Game, hand: [Size]) -> Int? {
  cost = hand_price(game, hand) else return none
  rewards_on(game.cards, hand) - cost
}
