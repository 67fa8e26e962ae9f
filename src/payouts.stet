// Finds the hands that the deck's rewards overpay and underpay most.
import ./game { Card, Game }
import ./price_list { PriceList }

// `payouts` needs a reward for every card, and this is the first that has none.
pub data NoReward { card_name: Text }

pub fn check_rewards(deck: [Card]) {
  for card in deck {
    if card.reward is none { fail NoReward { card_name: card.name } }
  }
}

// Adds up a hand's rewards, or returns none if one of its cards has no reward.
pub fn reward_of(deck: [Card], hand: [Size]) -> Int? {
  var total = 0
  for card in hand { total += try deck[card].reward }
  total
}

// There may be millions of these, so each has its hand's number and not its cards.
pub data Payout { number: Size, reward: Int, cost: Int }

pub fn Payout.profit(self) -> Int { @reward - @cost }

// The hand that's further from even comes first, and then the one that's dealt first.
fn comes_before(one: Payout, other: Payout) -> Bool {
  (gap, other_gap) = (one.profit().abs(), other.profit().abs())
  gap > other_gap or (gap == other_gap and one.number < other.number)
}

// Counts the hands on one side of even, and keeps the `top` that come first.
pub type Shortlist {
  top: Int,
  pub readonly count: Int = 0,
  pub readonly kept: List<Payout> = [],
  cutoff: Payout? = none,  // No hand that comes after this one can be among them.
}

fn Shortlist.add(edit self, payout: Payout) {
  @count += 1
  if @cutoff is some(cutoff) and comes_before(cutoff, payout) { return }

  @kept.push(payout)
  if @kept.size / 2 > @top { @trim() }
}

fn Shortlist.trim(edit self) {
  @kept.sort_with((one, other) => comes_before(one, other))
  if @kept.size > @top {
    @kept.truncate(@top)
    @cutoff = @kept[@top - 1]
  }
}

pub data Payouts { overpaid: Shortlist, even: Int, underpaid: Shortlist, impossible: Int }

// Every card has to have a reward.
pub fn find(game: Game, size: Size, top: Int) -> Payouts {
  require top > 0

  var list = PriceList.new(game, size)
  var overpaid = Shortlist { top }, even = 0, underpaid = Shortlist { top }, impossible = 0
  list.each_hand((number, hand, price) => {
    cost = price else {
      impossible += 1
      return
    }

    reward = reward_of(game.cards, hand) else panic("every card has a reward")
    payout = Payout { number, reward, cost }
    if reward > cost {
      overpaid.add(payout)
    } else if reward < cost {
      underpaid.add(payout)
    } else {
      even += 1
    }
  })

  overpaid.trim()
  underpaid.trim()
  Payouts { overpaid, even, underpaid, impossible }
}
