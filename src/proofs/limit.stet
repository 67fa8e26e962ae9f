// Why trying each piece's hands finds any hand that's too large.
part of limit

// Each piece of the map has those of the cards before `end` that lie in it, in the deck's order.
spec fn are_grouped_by_piece(game: Game, all: [List<Size>], end: Int) -> Bool {
  end <= game.cards.size
    and (every name, cards in all {
      is_hand(0, end, cards.size, cards)
        and every card in cards { lies_in(game.trails, game.cards[card].sites, name) }
    })
    and every card in 0..end {
      sites = game.cards[card].sites
      not sites.is_empty()
        and if connects(game.trails.segments, sites) {
          name = piece(game.trails.segments, sites[0])
          name < all.size and all[name].has(card)
        }
    }
}

spec fn lies_in(trails: Trails, sites: [Place], name: Place) -> Bool {
  every site in sites { piece(trails.segments, site) == name }
}

spec fn is_from(cards: [Size], size: Size, hand: [Size]) -> Bool {
  hand.size == size and (every card in hand { cards.has(card) }) and every j in 0..hand.size {
    every i in 0..j { hand[i] < hand[j] }
  }
}

spec fn is_subdeck(deck: [Card], cards: [Size], subdeck: [Card]) -> Bool {
  subdeck.size == cards.size
    and every i, card in cards { card < deck.size and subdeck[i] == deck[card] }
}

// Where the hand's cards are among the piece's.
spec fn positions(cards: [Size], hand: [Size]) -> [Size] {
  hand.map(card => Size.of(cards.find(card) else 0) else 0)
}

proof fn has_positions(deck: [Card], cards: [Size], subdeck: [Card], hand: [Size]) {
  require is_hand(0, deck.size, cards.size, cards), is_subdeck(deck, cards, subdeck)
  require is_from(cards, hand.size, hand)

  claim is_hand(0, cards.size, hand.size, positions(cards, hand))
  claim site_count(subdeck, positions(cards, hand)) == site_count(deck, hand)

  has_the_same_sites(deck, cards, subdeck, positions(cards, hand), hand)
}

proof fn has_the_same_sites(
  deck: [Card],
  cards: [Size],
  subdeck: [Card],
  picks: [Size],
  hand: [Size],
) {
  require is_subdeck(deck, cards, subdeck), picks.size == hand.size
  require every i, at in picks { at < cards.size and cards[at] == hand[i] }

  claim sites_on(subdeck, picks) == sites_on(deck, hand)

  if hand.size > 0 {
    has_the_same_sites(deck, cards, subdeck, picks[..picks.size - 1], hand[..hand.size - 1])
  }
}

spec fn has_few_sites(deck: [Card], cards: [Size], size: Size) -> Bool {
  every hand: List<Size> {
    if is_from(cards, size, hand) { site_count(deck, hand) <= max_sites }
  }
}

spec fn have_at_most(deck: [Card], size: Int, most: Int) -> Bool {
  every hand: List<Size> {
    if is_hand(0, deck.size, size, hand) { site_count(deck, hand) <= most }
  }
}

// It's true of the first `count` hands in dictionary order.
spec fn are_small(deck: [Card], size: Size, count: Int) -> Bool {
  every number, hand in dictionary.all_hands(0, deck.size, size) {
    if number < count { site_count(deck, hand) <= max_sites }
  }
}

// The hands from `first` to `last` all open with the same cards.
proof fn skipped_hands_are_small(
  deck: [Card],
  first: [Size],
  last: [Size],
  opening: Int,
  most: Int,
) {
  spec size = first.size

  require is_hand(0, deck.size, size, first), is_hand(0, deck.size, size, last)
  require 0 <= opening <= size, first[..opening] == last[..opening]
  require have_at_most(deck, size - opening, most),
    site_count(deck, first[..opening]) + most <= max_sites
  require are_small(deck, size, number_of(deck.size, first))

  claim are_small(deck, size, number_of(deck.size, last) + 1)

  prove every number, hand in dictionary.all_hands(0, deck.size, size) {
    if number_of(deck.size, first) <= number <= number_of(deck.size, last) {
      site_count(deck, hand) <= max_sites
    }
  } by {
    dictionary.between_opens_alike(deck.size, first, last, opening, number)
    counting.parts_are_a_limit(deck, hand, opening)
  }
}

proof fn none_is_left(deck: [Card], size: Size) {
  require are_small(deck, size, dictionary.ways(deck.size, size))

  claim every hand: List<Size> {
    if is_hand(0, deck.size, size, hand) { site_count(deck, hand) <= max_sites }
  } by {
    dictionary.none_is_missing(deck.size, size, hand)
  }
}

proof fn has_no_other_hands(deck: [Card], cards: [Size], subdeck: [Card], size: Size) {
  require is_hand(0, deck.size, cards.size, cards), is_subdeck(deck, cards, subdeck)
  require have_at_most(subdeck, size, max_sites)

  claim every hand: List<Size> {
    if is_from(cards, size, hand) { site_count(deck, hand) <= max_sites }
  } by {
    has_positions(deck, cards, subdeck, hand)
  }
}

proof fn too_few_for_a_hand(deck: [Card], cards: [Size], size: Size) {
  require cards.size < size

  claim every hand: List<Size> {
    if is_from(cards, size, hand) { site_count(deck, hand) <= max_sites }
  } by {
    pigeonhole(hand, card => card, cards)
  }
}

proof fn is_in_a_piece(game: Game, all: [List<Size>], size: Size, hand: [Size]) {
  require are_grouped_by_piece(game, all, game.cards.size),
    size > 0,
    is_hand(0, game.cards.size, size, hand)
  require every cards in all { has_few_sites(game.cards, cards, size) }

  claim not is_too_large(game, hand)

  cheapest.price_is_paid(game.trails, sites_on(game.cards, hand))
  if is_too_large(game, hand) {
    name = piece(game.trails.segments, game.cards[hand[0]].sites[0])
    prove every card in hand { lies_in(game.trails, game.cards[card].sites, name) }
    prove name < all.size and is_from(all[name], size, hand)
  }
}

// The places whose turn is this one are the sites that have been met.
spec fn has_counted(last_seen: [Int], turn: Int, met: [Place], count: Int) -> Bool {
  count == counting.without_repeats(met).size
    and every place, seen in last_seen { seen <= turn and (seen == turn) == met.has(place) }
}
