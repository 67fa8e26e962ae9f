// Counts the hands that a lost segment makes impossible, without pricing any.
import ./atlas { Atlas }
import ./board { Board }
import ./deal { Deal }
import ./game { Card }
import ./hands { sites_on }
import ./theory/cheapest { cheapest_route, price }
import ./theory/dictionary { all_hands, ways }
import ./theory/pieces { joins, piece }
import ./trails { Place, Segment, Trails }

part proofs/cuts

// `after` is the map with just this segment gone.
pub spec fn is_loss(before: Trails, segment: Segment, after: Trails) -> Bool {
  before.segments.has(segment)
    and after.place_count == before.place_count
    and (every other in after.segments { before.segments.has(other) and other != segment })
    and (every other in before.segments { other == segment or after.segments.has(other) })
}

pub spec fn cuts_map(segment: Segment, after: Trails) -> Bool {
  not joins(after.segments, segment.from, segment.to)
}

pub spec fn becomes_impossible(before: Trails, after: Trails, sites: [Place]) -> Bool {
  price(before, sites) is not none and price(after, sites) is none
}

// Returns none if the loss leaves a way around, and then it makes no hand impossible.
pub fn count_lost_hands(board: Board, deal: Deal, segment: Segment, after: Atlas) -> Int? {
  proved require is_loss(board.map.trails, segment, after.trails),
    deal.deck_size == board.deck.size,
    deal.size > 0
  claim (result is not none) == cuts_map(segment, after.trails)
  claim (result else 0) == all_hands(0, deal.deck_size, deal.size).count(hand => {
    becomes_impossible(board.map.trails, after.trails, sites_on(board.deck, hand))
  })

  proof lost_hands_add_up(board, deal.size, segment, after.trails)
  if after.piece_of([segment.from, segment.to]) is not none { return none }

  // They're the hands on this piece of the map, less those on one side of the cut.
  deal.hands_among(count_cards_around(board.map, board.deck, segment.from))
    - deal.hands_among(count_cards_around(after, board.deck, segment.from))
    - deal.hands_among(count_cards_around(after, board.deck, segment.to))
}

fn count_cards_around(map: Atlas, deck: [Card], place: Place) -> Size {
  claim result == deck.count(card => lies_around(map.trails, card, place))

  piece = map.piece_of([place])
  var count: Size = 0
  for at, card in deck {
    invariant count == deck[..at].count(earlier => lies_around(map.trails, earlier, place))

    found = map.piece_of(card.sites)
    prove [place].has(place) and card.sites.has(card.sites[0])
    if found == piece { count += 1 }
  }

  count
}

// A loss never lowers a price. One that cuts the map makes no hand dearer, and any other makes none
// impossible.
pub proof fn loss_does_one_harm(before: Trails, segment: Segment, after: Trails, sites: [Place]) {
  require is_loss(before, segment, after)

  claim if price(after, sites) is some(cost) { price(before, sites) is some(less) and less <= cost }
  claim if cuts_map(segment, after) {
    price(after, sites) is none or price(after, sites) == price(before, sites)
  } else {
    not becomes_impossible(before, after, sites)
  }

  cheapest.price_is_paid(after, sites)
  merges_two_pieces(before, segment, after)
  if price(after, sites) is not none {
    cheapest.price_is_least(before, sites, cheapest_route(after, sites))
    if cuts_map(segment, after) { does_without(before, segment, after, sites) }
  }
}

spec fn lies_around(trails: Trails, card: Card, place: Place) -> Bool {
  every site in card.sites { joins(trails.segments, site, place) }
}
