// Numbers the hands of one size in dictionary order, so that cores can share them out.
import ./hands { Hand }
import ./theory/dictionary { all_hands, are_opposite, is_hand, later, number_of, ways }

// `ways[k][n]` is the number of ways to choose k of n cards.
pub type Deal {
  pub readonly deck_size: Size,
  pub readonly size: Size,
  pub readonly count: Size,
  ways: List<List<Size>>,
}
  claim @count == ways(@deck_size, @size)
  claim @ways.size == @size + 1 and counts_ways(@ways, @deck_size)

spec fn counts_ways(rows: [List<Size>], deck_size: Size) -> Bool {
  every k, row in rows {
    row.size == deck_size + 1 and every n, count in row { count == ways(n, k) }
  }
}

// The hand that has this number. dictionary.stet proves that the numbers below `count` give every
// possible hand, each once and in order.
pub spec fn Deal.hand(self, number: Int) -> [Size] {
  opaque

  claim if 0 <= number < @count { is_hand(0, @deck_size, @size, result) }

  all_hands(0, @deck_size, @size).get(number) else []
}

pub proof fn finds_it_by_number(deal: Deal, hand: [Size]) {
  require is_hand(0, deal.deck_size, deal.size, hand)

  claim 0 <= number_of(deal.deck_size, hand) < deal.count
  claim deal.hand(number_of(deal.deck_size, hand)) == hand

  dictionary.none_is_missing(deal.deck_size, deal.size, hand)
}

proof fn has_its_number(deal: Deal, number: Size) {
  require number < deal.count

  claim number_of(deal.deck_size, deal.hand(number)) == number

  dictionary.has_its_number(deal.deck_size, deal.size, number)
}

// Returns none if there are too many hands to count.
pub fn Deal.new(deck_size: Size, size: Size) -> Deal? {
  claim if result is some(deal) { deal.deck_size == deck_size and deal.size == size }

  var rows: List<List<Size>> = [List.filled(deck_size + 1, Size(1))]
  for k in 0..size {
    invariant rows.size == k + 1 and counts_ways(rows, deck_size)

    var row: List<Size> = [0]
    for n in 0..deck_size {
      invariant row.size == n + 1 and every cards, count in row { count == ways(cards, k + 1) }

      row.push(try Size.of(row[n] + rows[k][n]))
    }

    rows.push(row)
  }

  Deal { deck_size, size, count: rows[size][deck_size], ways: rows }
}

// Counts the hands that can be made from this many of the cards.
pub fn Deal.hands_among(self, cards: Size) -> Size {
  claim result == ways(cards, @size)

  @ways[@size][cards]
}

// Calls `visit` with each number in `first..end`, and its hand.
pub inline fn Deal.each_hand(self, first: Size, end: Size, visit: fn(Int, [Size])) {
  require first < end <= @count

  var dealer = Dealer.new(self, first)
  for number in first..end {
    visit(number, dealer.hand)
    dealer.advance()
  }
}

// It shows the hand that has its number, until the deal runs out.
type Dealer { deal: read Deal, number: Size, hand: Hand }
  claim is_hand(0, @deal.deck_size, @deal.size, @hand)
  claim @number >= @deal.count or @hand == @deal.hand(@number)

inline fn Dealer.new(deal: Deal, number: Size) -> Dealer {
  claim result.deal == deal and result.number == number

  var hand: Hand = List.filled(deal.size, Size(0))
  deal.find_hand(number, edit hand)
  Dealer { deal, number, hand }
}

inline fn Dealer.advance(edit self) {
  claim @deal == old @deal and @number == old @number + 1

  proof if @number < @deal.count { has_its_number(@deal, @number) }
  _ = hands.advance(edit @hand, @deal.deck_size)
  @number += 1
  proof finds_it_by_number(@deal, @hand)
}

pub fn Deal.find_hand(self, number: Size, edit hand: [Size]) {
  require number < @count, hand.size == @size
  claim hand == @hand(number)

  var later_hands = @count - 1 - number
  for position, edit card in hand {
    spec cards_left = if position == 0 { @deck_size } else { @deck_size - 1 - hand[position - 1] }

    invariant 0 <= later_hands < ways(cards_left, @size - position)
    invariant later(@deck_size, @size, hand[..position]) + later_hands == @count - 1 - number

    counts = @ways[@size - position]
    later_cards = counts.partition_point(count => count <= later_hands) - 1
    proof if cards_left <= later_cards {
      dictionary.more_cards_more_ways(cards_left, later_cards, @size - position)
    }

    later_hands -= counts[later_cards]
    card = @deck_size - 1 - later_cards
  }

  proof finds_it_by_number(self, hand)
}

// Takes a hand that has one card more than this deal's. For each of its cards, calls `visit` with
// the number of the hand that's left without it, and the card.
pub inline fn Deal.each_remainder(self, larger: [Size], visit: fn(Size, Size)) {
  require larger.size == @size + 1
  proved require is_hand(0, @deck_size, @size + 1, larger)

  var number = @count - 1
  for at in 1..larger.size {
    invariant number == @count - 1 - later(@deck_size, @size, larger[1..at])

    number -= @later_hands(at - 1, larger[at])
  }

  for at in 0..@size {
    invariant number == number_of(@deck_size, larger.without(at))

    proof leaves_a_remainder(self, larger, at)
    visit(number, larger[at])
    proof {
      dictionary.later_by_card(@deck_size, larger.without(at), at)
      dictionary.later_by_card(@deck_size, larger.without(at + 1), at)
    }

    number += @later_hands(at, larger[at + 1]) - @later_hands(at, larger[at])
  }

  proof leaves_a_remainder(self, larger, @size)
  visit(number, larger[@size])
}

// The numbered hand has all of the larger one's cards, apart from this one.
pub spec fn Deal.is_remainder(self, larger: [Size], number: Int, card: Size) -> Bool {
  0 <= number < @count
    and card < @deck_size
    and larger.has(card)
    and (every other in @hand(number) { larger.has(other) })
    and (every other in larger { other == card or @hand(number).has(other) })
}

proof fn leaves_a_remainder(deal: Deal, larger: [Size], at: Int) {
  require is_hand(0, deal.deck_size, deal.size + 1, larger), 0 <= at < larger.size

  claim deal.is_remainder(larger, number_of(deal.deck_size, larger.without(at)), larger[at])

  finds_it_by_number(deal, larger.without(at))
}

// Counts the hands that match a hand before this position, and have a later card at it.
inline fn Deal.later_hands(self, position: Size, card: Size) -> Int {
  @ways[@size - position][@deck_size - 1 - card]
}

// Finds a hand by its number. A Deal also counts the smaller hands, and for 99 cards of 100 there
// are too many of those. So if a hand has most of the deck, this deals the cards that it leaves
// out.
pub type HandFinder { pub readonly size: Size, pub readonly deal: Deal }
  claim @deal.size == @size or @deal.size + @size == @deal.deck_size

// Returns none if there are too many hands to count.
pub fn HandFinder.new(deck_size: Size, size: Size) -> HandFinder? {
  require size <= deck_size
  claim if result is some(finder) { finder.deal.deck_size == deck_size and finder.size == size }

  HandFinder { size, deal: try Deal.new(deck_size, min(size, deck_size - size)) }
}

pub fn HandFinder.find(self, number: Size) -> Hand {
  claim all_hands(0, @deal.deck_size, @size).get(number) == result

  var dealt = List.filled(@deal.size, Size(0))
  if @deal.size == @size {
    @deal.find_hand(number, edit dealt)
    return dealt
  }

  // What the hands leave out comes in the opposite order.
  @deal.find_hand(@deal.count - 1 - number, edit dealt)
  var hand: Hand = []
  for card in 0..@deal.deck_size {
    invariant is_hand(0, card, hand.size, hand) and are_opposite(0, card, hand, dealt)

    if not dealt.has(card) { hand.push(card) }
  }

  proof {
    dictionary.as_many_left_out(@deal.deck_size, @size)
    dictionary.left_out_in_reverse(0, @deal.deck_size, @size, number)
    dictionary.same_cards(@deal.deck_size, hand, all_hands(0, @deal.deck_size, @size)[number])
  }

  hand
}
