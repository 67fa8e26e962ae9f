// Finds the hands that the deck's rewards overpay and underpay most.
import ./game { Card, Game }
import ./hands { hand_price }
import ./limit { has_too_large }
import ./price_list { PriceList }
import ./theory/dictionary { all_hands }
import ./theory/profit { has_rewards, rewards_on, true_profit }

part proofs/payouts

// `payouts` needs a reward for every card, and this is the first that has none.
pub data NoReward { card_name: Text }

pub fn check_rewards(deck: [Card]) {
  claim fails == deck.any(card => card.reward is none)
  claim if fails NoReward(missing) {
    deck.first_where(card => card.reward is none)?.name == missing.card_name
  }

  for card in deck {
    if card.reward is none { fail NoReward { card_name: card.name } }
  }
}

// Adds up a hand's rewards, or returns none if one of its cards has no reward.
pub fn reward_of(deck: [Card], hand: [Size]) -> Int? {
  claim if result is some(total) {
    has_rewards(deck, hand) and total == rewards_on(deck, hand)
  } else {
    not has_rewards(deck, hand)
  }

  var total = 0
  for card in hand { total += try deck[card].reward }
  total
}

// There may be millions of these, so each has its hand's number and not its cards.
pub data Payout { number: Size, reward: Int, cost: Int }

pub fn Payout.profit(self) -> Int { @reward - @cost }

// The hand that's further from even comes first, and then the one that's dealt first.
fn Payout.rank(self) -> (Int, Size) { (-@profit().abs(), @number) }

// Counts the hands on one side of even, and keeps the `top` that come first.
pub type Shortlist {
  seen: ProofOnly<List<Payout>> = proof_only([]),
  top: Int,
  pub readonly count: Int = 0,
  pub readonly kept: List<Payout> = [],
  cutoff: Payout? = none,  // No hand that comes after this one can be among them.
}
  claim has_no_repeats(@kept) and every payout in @kept { @seen.has(payout) }
  claim every payout in @seen {
    @kept.has(payout) or (@cutoff is some(cutoff) and cutoff.is_before(payout))
  }
  claim if @cutoff is some(cutoff) {
    @kept.size >= @top and every payout in @kept { not cutoff.is_before(payout) }
  }

fn Shortlist.add(edit self, payout: Payout) {
  proved require every earlier in @seen { earlier.number < payout.number }
  claim @seen == old @seen + [payout] and @count == old @count + 1 and @top == old @top

  @count += 1
  @seen = proof_only(@seen + [payout])
  if @cutoff is some(cutoff) and cutoff.rank() < payout.rank() { return }

  @kept.push(payout)
  if @kept.size / 2 > @top { @trim() }
}

fn Shortlist.trim(edit self) {
  claim @seen == old @seen and @count == old @count and @top == old @top
  claim @is_trimmed()

  @kept.sort_by(payout => payout.rank())
  prove has_no_repeats(@kept)

  if @kept.size > @top {
    @kept.truncate(@top)
    @cutoff = @kept[@top - 1]
  }
}

pub type Side = over | under

// How far the hand's true profit is on this side of even.
pub spec fn gap_of(game: Game, hand: [Size], side: Side) -> Int {
  profit = true_profit(game, hand) else 0
  if side is :over { profit } else { -profit }
}

pub spec fn Payout.gap(self, side: Side) -> Int {
  if side is :over { @reward - @cost } else { @cost - @reward }
}

// It has its hand's rewards and true price, and is on this side of even.
pub spec fn Payout.is_true(self, game: Game, size: Size, side: Side) -> Bool {
  all_hands(0, game.cards.size, size).get(@number) is some(hand)
    and @reward == rewards_on(game.cards, hand)
    and hand_price(game, hand) == @cost
    and @gap(side) > 0
}

pub spec fn Payout.outranks(self, gap: Int, number: Int, side: Side) -> Bool {
  @gap(side) > gap or (@gap(side) == gap and @number < number)
}

// The list is in order, and leaves out a hand on its side only if it has `top` worse ones.
pub spec fn are_worst(list: [Payout], game: Game, size: Size, side: Side, top: Int) -> Bool {
  list.size <= top
    and (every j, payout in list {
      payout.is_true(game, size, side)
        and every i in 0..j { list[i].outranks(payout.gap(side), payout.number, side) }
    })
    and every number, hand in all_hands(0, game.cards.size, size) {
      gap = gap_of(game, hand, side)
      gap <= 0
        or (any payout in list { payout.number == number })
        or (list.size == top and every payout in list { payout.outranks(gap, number, side) })
    }
}

pub data Payouts { overpaid: Shortlist, even: Int = 0, underpaid: Shortlist, impossible: Int = 0 }

spec fn Payouts.counts(self, game: Game, hands: [List<Size>]) -> Bool {
  @overpaid.count == hands.count(hand => true_profit(game, hand) is some(profit) and profit > 0)
    and @even == hands.count(hand => true_profit(game, hand) == 0)
    and @underpaid.count
      == hands.count(hand => true_profit(game, hand) is some(profit) and profit < 0)
    and @impossible == hands.count(hand => hand_price(game, hand) is none)
}

// Every card has to have a reward.
pub fn find(game: Game, size: Size, top: Int) -> Payouts {
  require top > 0
  claim if succeeds {
    result.counts(game, all_hands(0, game.cards.size, size))
  } else {
    has_too_large(game, size)
  }

  claim if succeeds {
    are_worst(result.overpaid.kept, game, size, :over, top)
      and are_worst(result.underpaid.kept, game, size, :under, top)
  }

  var list = PriceList.new(game, size)
  var found = Payouts { overpaid: Shortlist { top }, underpaid: Shortlist { top } }
  while not list.is_done {
    invariant list.game == game and list.size == size
    invariant found.counts(game, all_hands(0, game.cards.size, size)[..list.number])
    invariant found.has_seen(game, size, top, list.number)

    cost = list.cost()
    found.add(game, list.number, list.hand, cost)
    list.advance()
  }

  found.overpaid.trim()
  found.underpaid.trim()
  found
}

// No list is this long, so as a `top` it leaves out no hand.
const no_limit = Int.max_value()

// The list is in order, and has every hand on its side.
pub spec fn are_all(list: [Payout], game: Game, size: Size, side: Side) -> Bool {
  are_worst(list, game, size, side, no_limit)
}

pub fn find_all(game: Game, size: Size) -> Payouts {
  claim if succeeds {
    result.counts(game, all_hands(0, game.cards.size, size))
      and are_all(result.overpaid.kept, game, size, :over)
      and are_all(result.underpaid.kept, game, size, :under)
  } else {
    has_too_large(game, size)
  }

  find(game, size, no_limit)
}

fn Payouts.add(edit self, game: Game, number: Size, hand: [Size], price: Int?) {
  spec all = all_hands(0, game.cards.size, hand.size)

  proved require all.get(number) == hand, price == hand_price(game, hand)
  proved require @counts(game, all[..number]), @has_seen(game, hand.size, @overpaid.top, number)
  claim @counts(game, all[..number + 1])
    and @has_seen(game, hand.size, old @overpaid.top, number + 1)

  cost = price else {
    @impossible += 1
    return
  }

  reward = reward_of(game.cards, hand) else panic("every card has a reward")
  payout = Payout { number, reward, cost }
  if reward > cost {
    @overpaid.add(payout)
  } else if reward < cost {
    @underpaid.add(payout)
  } else {
    @even += 1
  }
}
