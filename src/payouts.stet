// Finds the hands that the deck's rewards overpay and underpay most.
import ./game { Card, Game }
import ./hands { hand_price }
import ./limit { has_too_large }
import ./price_list { PriceList }
import ./theory/dictionary { all_hands }
import ./theory/profit { has_rewards, rewards_on, true_profit }

// `payouts` needs a reward for every card, and this is the first that has none.
pub data NoReward { card_name: Text }

pub fn check_rewards(deck: [Card]) {
  claim fails == deck.any(card => card.reward is none)
  claim if fails NoReward(missing) {
    deck.first_where(card => card.reward is none)?.name == missing.card_name
  }

  for card in deck {
    if card.reward is none { fail NoReward { card_name: card.name } }
  }
}

// Adds up a hand's rewards, or returns none if one of its cards has no reward.
pub fn reward_of(deck: [Card], hand: [Size]) -> Int? {
  claim if result is some(total) {
    has_rewards(deck, hand) and total == rewards_on(deck, hand)
  } else {
    not has_rewards(deck, hand)
  }

  var total = 0
  for card in hand { total += try deck[card].reward }
  total
}

// There may be millions of these, so each has its hand's number and not its cards.
pub data Payout { number: Size, reward: Int, cost: Int }

pub fn Payout.profit(self) -> Int { @reward - @cost }

// The hand that's further from even comes first, and then the one that's dealt first.
fn comes_before(one: Payout, other: Payout) -> Bool {
  (gap, other_gap) = (one.profit().abs(), other.profit().abs())
  gap > other_gap or (gap == other_gap and one.number < other.number)
}

// Counts the hands on one side of even, and keeps the `top` that come first.
pub type Shortlist {
  top: Int,
  pub readonly count: Int = 0,
  pub readonly kept: List<Payout> = [],
  cutoff: Payout? = none,  // No hand that comes after this one can be among them.
}

fn Shortlist.add(edit self, payout: Payout) {
  @count += 1
  if @cutoff is some(cutoff) and comes_before(cutoff, payout) { return }

  @kept.push(payout)
  if @kept.size / 2 > @top { @trim() }
}

fn Shortlist.trim(edit self) {
  @kept.sort_with((one, other) => comes_before(one, other))
  if @kept.size > @top {
    @kept.truncate(@top)
    @cutoff = @kept[@top - 1]
  }
}

pub data Payouts { overpaid: Shortlist, even: Int = 0, underpaid: Shortlist, impossible: Int = 0 }

spec fn Payouts.counts(self, game: Game, hands: [List<Size>]) -> Bool {
  @overpaid.count == hands.count(hand => true_profit(game, hand) is some(profit) and profit > 0)
    and @even == hands.count(hand => true_profit(game, hand) == 0)
    and @underpaid.count
      == hands.count(hand => true_profit(game, hand) is some(profit) and profit < 0)
    and @impossible == hands.count(hand => hand_price(game, hand) is none)
}

// Every card has to have a reward.
pub fn find(game: Game, size: Size, top: Int) -> Payouts {
  require top > 0
  claim if succeeds {
    result.counts(game, all_hands(0, game.cards.size, size))
  } else {
    has_too_large(game, size)
  }

  var list = PriceList.new(game, size)
  var found = Payouts { overpaid: Shortlist { top }, underpaid: Shortlist { top } }
  list.each_hand((number, hand, cost) => {
    invariant found.counts(game, all_hands(0, game.cards.size, size)[..number])

    found.add(game.cards, number, hand, cost)
  })

  found.overpaid.trim()
  found.underpaid.trim()
  found
}

fn Payouts.add(edit self, deck: [Card], number: Size, hand: [Size], price: Int?) {
  cost = price else {
    @impossible += 1
    return
  }

  reward = reward_of(deck, hand) else panic("every card has a reward")
  payout = Payout { number, reward, cost }
  if reward > cost {
    @overpaid.add(payout)
  } else if reward < cost {
    @underpaid.add(payout)
  } else {
    @even += 1
  }
}
