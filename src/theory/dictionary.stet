// The possible hands in dictionary order, and how to work out a hand's number in it.

// It has `size` different cards, in rising order, from those in `first..end`.
pub spec fn is_hand(first: Int, end: Int, size: Int, hand: [Size]) -> Bool {
  hand.size == size
    and (every card in hand { first <= card < end })
    and (every j in 0..hand.size {
      every i in 0..j { hand[i] < hand[j] }
    })
}

// Those that have the first card come before those that don't.
pub spec fn all_hands(first: Size, end: Size, size: Size) -> [List<Size>] {
  opaque

  decreases end - first
  claim result.size == ways(end - first, size)
  claim every hand in result { is_hand(first, end, size, hand) }

  if size == 0 { return [[]] }
  if first >= end { return [] }
  all_hands(first + 1, end, size - 1).map(rest => [first] + rest) + all_hands(first + 1, end, size)
}

// The number of ways to choose some of the cards.
pub spec fn ways(cards: Int, size: Int) -> Int {
  decreases cards
  claim result >= 0

  if size <= 0 {
    1
  } else if cards <= 0 {
    0
  } else {
    ways(cards - 1, size - 1) + ways(cards - 1, size)
  }
}

// Counts the hands that come after all of those that open with these cards.
pub spec fn later(end: Int, size: Int, opening: [Size]) -> Int {
  claim result >= 0

  card = opening.last() else return 0
  later(end, size, opening[..opening.size - 1]) + ways(end - 1 - card, size - opening.size + 1)
}

pub spec fn number_of(end: Int, hand: [Size]) -> Int {
  ways(end, hand.size) - 1 - later(end, hand.size, hand)
}

// Every possible hand is in the list, at its number.
pub proof fn none_is_missing(end: Size, size: Size, hand: [Size]) {
  require is_hand(0, end, size, hand)

  claim 0 <= number_of(end, hand) < ways(end, size)
  claim all_hands(0, end, size)[number_of(end, hand)] == hand

  is_listed(0, end, size, hand)
}

pub spec fn comes_before(one: [Size], other: [Size]) -> Bool {
  one.size > 0
    and other.size > 0
    and (one[0] < other[0] or (one[0] == other[0] and comes_before(one[1..], other[1..])))
}

// The list is in dictionary order, and has no hand twice.
pub proof fn is_in_order(first: Size, end: Size, size: Size, i: Int, j: Int) {
  require 0 <= i < j < ways(end - first, size)
  decreases end - first

  claim comes_before(all_hands(first, end, size)[i], all_hands(first, end, size)[j])
  claim all_hands(first, end, size)[i] != all_hands(first, end, size)[j]

  with_first = ways(end - first - 1, size - 1)
  if j < with_first {
    is_in_order(first + 1, end, size - 1, i, j)
  } else if i >= with_first {
    is_in_order(first + 1, end, size, i - with_first, j - with_first)
  }
}

// A hand that's between two with the same opening has it too.
pub proof fn between_opens_alike(
  end: Size,
  first: [Size],
  last: [Size],
  opening: Int,
  number: Int,
) {
  require is_hand(0, end, first.size, first), is_hand(0, end, first.size, last)
  require 0 <= opening <= first.size, first[..opening] == last[..opening]
  require number_of(end, first) <= number <= number_of(end, last)

  claim all_hands(0, end, first.size).get(number) is some(hand)
    and hand[..opening] == first[..opening]

  none_is_missing(end, first.size, first)
  none_is_missing(end, first.size, last)
  if number_of(end, first) < number < number_of(end, last) {
    is_in_order(0, end, first.size, number_of(end, first), number)
    is_in_order(0, end, first.size, number, number_of(end, last))
    is_squeezed(first, all_hands(0, end, first.size)[number], last, opening)
  }
}

proof fn is_squeezed(first: [Size], hand: [Size], last: [Size], opening: Int) {
  require comes_before(first, hand), comes_before(hand, last), first.size == hand.size == last.size
  require 0 <= opening <= first.size, first[..opening] == last[..opening]
  decreases opening

  claim hand[..opening] == first[..opening]

  if opening > 0 { is_squeezed(first[1..], hand[1..], last[1..], opening - 1) }
}

pub proof fn has_its_number(end: Size, size: Size, number: Int) {
  require 0 <= number < ways(end, size)

  claim number_of(end, all_hands(0, end, size)[number]) == number

  hand = all_hands(0, end, size)[number]
  none_is_missing(end, size, hand)
  found = number_of(end, hand)
  if found != number {
    is_in_order(0, end, size, min(found, number), max(found, number))
  }
}

proof fn is_listed(first: Size, end: Size, size: Size, hand: [Size]) {
  require is_hand(first, end, size, hand)
  decreases end - first

  claim later(end, size, hand) < ways(end - first, size)
  claim all_hands(first, end, size)[ways(end - first, size) - 1 - later(end, size, hand)] == hand

  if size > 0 and hand[0] == first {
    is_listed(first + 1, end, size - 1, hand[1..])
  } else if size > 0 {
    is_listed(first + 1, end, size, hand)
  }
}

pub proof fn later_adds_up(end: Int, size: Int, cards: [Size], at: Int) {
  require 0 <= at <= cards.size

  claim later(end, size, cards)
    == later(end, size, cards[..at]) + later(end, size - at, cards[at..])

  if at < cards.size { later_adds_up(end, size, cards[..cards.size - 1], at) }
}

pub proof fn later_by_card(end: Int, hand: [Size], at: Int) {
  require 0 <= at < hand.size

  claim later(end, hand.size, hand)
    == later(end, hand.size, hand[..at])
      + ways(end - 1 - hand[at], hand.size - at)
      + later(end, hand.size - at - 1, hand[at + 1..])
}

pub proof fn more_cards_more_ways(fewer: Int, more: Int, size: Int) {
  require fewer <= more
  decreases more - fewer

  claim ways(fewer, size) <= ways(more, size)

  if fewer < more { more_cards_more_ways(fewer, more - 1, size) }
}

proof fn too_few_cards(cards: Int, size: Int) {
  require 0 <= cards < size

  claim ways(cards, size) == 0

  if cards > 0 {
    too_few_cards(cards - 1, size - 1)
    too_few_cards(cards - 1, size)
  }
}

pub proof fn all_cards_one_way(cards: Int) {
  require cards >= 0

  claim ways(cards, cards) == 1 and (cards == 0 or ways(cards - 1, cards) == 0)

  if cards > 0 {
    all_cards_one_way(cards - 1)
    too_few_cards(cards - 1, cards)
  }
}

// A run of neighboring cards is the first hand that opens with its lowest.
pub proof fn run_comes_first(end: Int, first: Int, run: [Size]) {
  require first + run.size <= end, every i, card in run { card == first + i }

  claim later(end, run.size, run) == ways(end - first, run.size) - 1

  if run.size > 0 { run_comes_first(end, first + 1, run[1..]) }
}

// And the run of the highest cards is the last hand.
pub proof fn top_run_comes_last(end: Int, run: [Size]) {
  require run.size <= end, every i, card in run { card == end - run.size + i }

  claim later(end, run.size, run) == 0

  if run.size > 0 {
    top_run_comes_last(end, run[1..])
    too_few_cards(run.size - 1, run.size)
  }
}

pub proof fn leaves_room(end: Int, hand: [Size], at: Int) {
  require is_hand(0, end, hand.size, hand), 0 <= at < hand.size
  decreases hand.size - at

  claim hand[at] <= end - hand.size + at

  if at + 1 < hand.size { leaves_room(end, hand, at + 1) }
}

// Each card in `first..end` is in just one of the two.
pub spec fn are_opposite(first: Int, end: Int, one: [Size], other: [Size]) -> Bool {
  every card: Size {
    if first <= card < end { one.has(card) != other.has(card) }
  }
}

pub proof fn as_many_left_out(cards: Int, size: Int) {
  require 0 <= size <= cards
  decreases cards

  claim ways(cards, size) == ways(cards, cards - size)

  if 0 < size < cards {
    as_many_left_out(cards - 1, size - 1)
    as_many_left_out(cards - 1, size)
  } else {
    all_cards_one_way(cards)
  }
}

// The cards that the hands leave out are themselves hands, in the opposite order.
pub proof fn left_out_in_reverse(first: Size, end: Size, size: Size, number: Int) {
  spec cards = end - first

  require size <= cards, 0 <= number < ways(cards, size)
  decreases end - first

  claim all_hands(first, end, cards - size).get(ways(cards, size) - 1 - number) is some(left_out)
    and are_opposite(first, end, all_hands(first, end, size)[number], left_out)

  as_many_left_out(cards, size)
  all_cards_one_way(cards)
  with_first = if size == 0 { 0 } else { ways(cards - 1, size - 1) }
  if number < with_first {
    left_out_in_reverse(first + 1, end, size - 1, number)
  } else if cards > 0 {
    left_out_in_reverse(first + 1, end, size, number - with_first)
  }
}

// There's only one way to put a hand's cards in rising order.
pub proof fn same_cards(end: Int, one: [Size], other: [Size]) {
  require is_hand(0, end, one.size, one), is_hand(0, end, other.size, other)
  require every card in one { other.has(card) }
  require every card in other { one.has(card) }
  decreases one.size

  claim one == other

  if one.size > 0 { same_cards(end, one[1..], other[1..]) }
}
