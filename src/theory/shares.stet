// Adds up the hands that can be made from some of the cards. `inside` says which those are.
import ./dictionary { all_hands, is_hand, ways }

pub spec fn lies_inside(inside: [Bool], hand: [Size]) -> Bool {
  every card in hand { card < inside.size and inside[card] }
}

pub spec fn weight_of(weights: [Int], hand: [Size]) -> Int {
  hand.sum(card => weights.get(card) else 0)
}

// Each hand that lies inside counts for `base`, and for the weights of its cards.
pub spec fn total_inside(inside: [Bool], weights: [Int], base: Int, hands: [List<Size>]) -> Int {
  hands.sum(hand => if lies_inside(inside, hand) { base + weight_of(weights, hand) } else { 0 })
}

pub spec fn weighs_only(inside: [Bool], weights: [Int]) -> Bool {
  weights.size == inside.size <= 1 << 48
    and every card, weight in weights { inside[card] or weight == 0 }
}

// Every card that's inside is in equally many of the hands.
pub proof fn each_weighs_alike(inside: [Bool], weights: [Int], base: Int, first: Size, size: Size) {
  spec cards = inside[first..].count(is_inside => is_inside)

  require weighs_only(inside, weights), first <= inside.size
  decreases inside.size - first

  claim cards > 0 or weights[first..].sum() == 0
  claim total_inside(inside, weights, base, all_hands(first, inside.size, size))
    == base * ways(cards, size)
      + if size > 0 { ways(cards - 1, size - 1) * weights[first..].sum() } else { 0 }

  if first < inside.size {
    each_weighs_alike(inside, weights, base, first + 1, size)
    if size > 0 {
      rests = all_hands(first + 1, inside.size, size - 1)
      each_weighs_alike(inside, weights, base + weights[first], first + 1, size - 1)
      weighs_with_first(inside, weights, base, first, rests)
    }
  }
}

proof fn weighs_with_first(
  inside: [Bool],
  weights: [Int],
  base: Int,
  first: Size,
  rests: [List<Size>],
) {
  require first < inside.size == weights.size

  claim total_inside(inside, weights, base, rests.map(rest => [first] + rest))
    == if inside[first] { total_inside(inside, weights, base + weights[first], rests) } else { 0 }

  if rests.last() is some(last) {
    weighs_with_first(inside, weights, base, first, rests[..rests.size - 1])
  }
}

// Counts the pairs of a hand and a card that it leaves out, in two ways.
pub proof fn leaves_one_out(cards: Int, size: Int) {
  require cards > 0, size >= 0
  decreases cards

  claim cards * ways(cards - 1, size) == (cards - size) * ways(cards, size)

  if cards > 1 and size > 0 {
    leaves_one_out(cards - 1, size - 1)
    leaves_one_out(cards - 1, size)
  }
}

pub proof fn needs_enough_cards(inside: [Bool], end: Int, hand: [Size]) {
  require 0 <= end <= inside.size, is_hand(0, end, hand.size, hand), lies_inside(inside, hand)
  decreases end

  claim hand.size <= inside[..end].count(is_inside => is_inside)

  if end > 0 {
    needs_enough_cards(
      inside,
      end - 1,
      if hand.last() == end - 1 { hand[..hand.size - 1] } else { hand },
    )
  }
}
