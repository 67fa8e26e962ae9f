// Why the hands that a cut makes impossible are those that straddle it, and how many there are.
part of cuts

// Sites on one side of a cut gain nothing by crossing it.
proof fn does_without(before: Trails, segment: Segment, after: Trails, sites: [Place]) {
  require is_loss(before, segment, after), cuts_map(segment, after), price(after, sites) is not none

  claim if price(before, sites) is some(cost) { price(after, sites) is some(same) and same <= cost }

  cheapest.price_is_paid(before, sites)
  cheapest.price_is_paid(after, sites)
  if price(before, sites) is not none {
    first_site = sites.first() else 0
    route = cheapest_route(before, sites)
    rest = route.filter(other => other != segment)
    near = if joins(after.segments, segment.from, first_site) { segment.from } else { segment.to }
    pieces.ends_are_joined(after.segments)
    pieces.ends_are_joined(rest)
    pieces.no_line_divides(
      route,
      place => piece(rest, if joins(after.segments, place, first_site) { place } else { near }),
    )
    cheapest.price_is_least(after, sites, rest)
  }
}

// With the segment, the pieces at its ends are one, and the others are as they were.
proof fn merges_two_pieces(before: Trails, segment: Segment, after: Trails) {
  require is_loss(before, segment, after)

  claim every one: Place {
    every other: Place {
      joins(before.segments, one, other)
        == (joins(after.segments, one, other)
          or (touches(after, segment, one) and touches(after, segment, other)))
    }
  }

  pieces.ends_are_joined(before.segments)
  pieces.ends_are_joined(after.segments)
  pieces.larger_route_joins_more(after.segments, before.segments)
  pieces.no_line_divides(before.segments, place => if touches(after, segment, place) {
    -1
  } else {
    piece(after.segments, place)
  })
}

spec fn touches(after: Trails, segment: Segment, place: Place) -> Bool {
  joins(after.segments, place, segment.from) or joins(after.segments, place, segment.to)
}

spec fn hand_lies_around(trails: Trails, deck: [Card], hand: [Size], place: Place) -> Bool {
  every card in hand { card < deck.size and lies_around(trails, deck[card], place) }
}

spec fn hands_around(trails: Trails, deck: [Card], size: Size, place: Place) -> Int {
  ways(deck.count(card => lies_around(trails, card, place)), size)
}

proof fn lost_hands_add_up(board: Board, size: Size, segment: Segment, after: Trails) {
  spec before = board.map.trails

  require is_loss(before, segment, after), size > 0

  claim all_hands(0, board.deck.size, size)
      .count(hand => becomes_impossible(before, after, sites_on(board.deck, hand)))
    == if cuts_map(segment, after) {
      hands_around(before, board.deck, size, segment.from)
        - hands_around(after, board.deck, size, segment.from)
        - hands_around(after, board.deck, size, segment.to)
    } else {
      0
    }

  (deck, all) = (board.deck, all_hands(0, board.deck.size, size))
  if cuts_map(segment, after) {
    counts_hands_around(board.map.trails, deck, 0, size, segment.from)
    counts_hands_around(after, deck, 0, size, segment.from)
    counts_hands_around(after, deck, 0, size, segment.to)
    counts_lost_hands(board, segment, after, all)
  } else {
    prove every hand in all {
      not becomes_impossible(board.map.trails, after, sites_on(deck, hand))
    } by {
      loss_does_one_harm(board.map.trails, segment, after, sites_on(deck, hand))
    }
  }
}

proof fn counts_lost_hands(board: Board, segment: Segment, after: Trails, all: [List<Size>]) {
  spec before = board.map.trails

  require is_loss(before, segment, after), cuts_map(segment, after)
  require every hand in all {
    not hand.is_empty() and every card in hand { card < board.deck.size }
  }

  claim all.count(hand => becomes_impossible(before, after, sites_on(board.deck, hand)))
    == all.count(hand => hand_lies_around(before, board.deck, hand, segment.from))
      - all.count(hand => hand_lies_around(after, board.deck, hand, segment.from))
      - all.count(hand => hand_lies_around(after, board.deck, hand, segment.to))

  if all.last() is some(last) {
    counts_lost_hands(board, segment, after, all[..all.size - 1])
    is_lost_if_it_straddles(board, segment, after, last)
  }
}

proof fn is_lost_if_it_straddles(board: Board, segment: Segment, after: Trails, hand: [Size]) {
  spec before = board.map.trails

  require is_loss(before, segment, after), cuts_map(segment, after)
  require not hand.is_empty(), every card in hand { card < board.deck.size }

  claim Int(becomes_impossible(before, after, sites_on(board.deck, hand)))
    == Int(hand_lies_around(before, board.deck, hand, segment.from))
      - Int(hand_lies_around(after, board.deck, hand, segment.from))
      - Int(hand_lies_around(after, board.deck, hand, segment.to))

  sites = sites_on(board.deck, hand)
  cheapest.price_is_paid(board.map.trails, sites)
  cheapest.price_is_paid(after, sites)
  merges_two_pieces(board.map.trails, segment, after)
  prove sites.has(board.deck[hand[0]].sites[0])
}

// The hands that lie in one piece are those that can be made from its cards.
proof fn counts_hands_around(trails: Trails, deck: [Card], first: Size, size: Size, place: Place) {
  require first <= deck.size <= 1 << 48
  decreases deck.size - first

  claim all_hands(first, deck.size, size).count(hand => hand_lies_around(trails, deck, hand, place))
    == hands_around(trails, deck[first..], size, place)

  if size > 0 and first < deck.size {
    counts_hands_around(trails, deck, first + 1, size - 1, place)
    counts_hands_around(trails, deck, first + 1, size, place)
    counts_with_first(trails, deck, first, place, all_hands(first + 1, deck.size, size - 1))
  }
}

proof fn counts_with_first(
  trails: Trails,
  deck: [Card],
  first: Size,
  place: Place,
  rests: [List<Size>],
) {
  require first < deck.size

  claim rests.map(rest => [first] + rest).count(hand => hand_lies_around(trails, deck, hand, place))
    == if lies_around(trails, deck[first], place) {
      rests.count(rest => hand_lies_around(trails, deck, rest, place))
    } else {
      0
    }

  if rests.last() is some(last) {
    counts_with_first(trails, deck, first, place, rests[..rests.size - 1])
  }
}
