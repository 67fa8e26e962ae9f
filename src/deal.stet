// Numbers the hands of one size in dictionary order, so that cores can share them out.
import ./hands { Hand }

// `ways[k][n]` is the number of ways to choose k of n cards.
pub type Deal {
  pub readonly deck_size: Size,
  pub readonly size: Size,
  pub readonly count: Size,
  ways: List<List<Size>>,
}

// Returns none if there are too many hands to count.
pub fn Deal.new(deck_size: Size, size: Size) -> Deal? {
  var ways: List<List<Size>> = [List.filled(deck_size + 1, Size(1))]
  for k in 1..=size {
    var row: List<Size> = [0]
    for n in 0..deck_size { row.push(try Size.of(row[n] + ways[k - 1][n])) }
    ways.push(row)
  }

  Deal { deck_size, size, count: ways[size][deck_size], ways }
}

// Counts the hands that can be made from this many of the cards.
pub fn Deal.hands_among(self, cards: Size) -> Size { @ways[@size][cards] }

// Calls `visit` with the hands whose numbers are in `first..end`.
pub inline fn Deal.each_hand(self, first: Size, end: Size, visit: fn([Size])) {
  require first < end <= @count

  var hand: Hand = List.filled(@size, Size(0))
  @find_hand(first, edit hand)
  for _ in first..end {
    visit(hand)
    _ = hands.advance(edit hand, @deck_size)
  }
}

pub fn Deal.find_hand(self, number: Size, edit hand: [Size]) {
  require number < @count, hand.size == @size

  var later_hands = @count - 1 - number
  for position, edit card in hand {
    ways = @ways[@size - position]
    later_cards = ways.partition_point(count => count <= later_hands) - 1
    later_hands -= ways[later_cards]
    card = @deck_size - 1 - later_cards
  }
}

// Takes a hand that has one card more than this deal's. For each of its cards, calls `visit` with
// the number of the hand that's left without it, and the card.
pub inline fn Deal.each_remainder(self, larger: [Size], visit: fn(Size, Size)) {
  require larger.size == @size + 1

  var number = @count - 1
  for at in 1..larger.size { number -= @later_hands(at - 1, larger[at]) }
  for at in 0..@size {
    visit(number, larger[at])
    number += @later_hands(at, larger[at + 1]) - @later_hands(at, larger[at])
  }

  visit(number, larger[@size])
}

// Counts the hands that match a hand before this position, and have a later card at it.
inline fn Deal.later_hands(self, position: Size, card: Size) -> Int {
  @ways[@size - position][@deck_size - 1 - card]
}
