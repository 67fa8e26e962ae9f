// Hands of cards. A hand is a list of positions in the deck.
import ./game { Card, Game, sites_in }
import ./lineup { are_different }
import ./theory/cheapest { price }
import ./theory/counting { site_count }
import ./theory/dictionary { all_hands, is_hand, number_of, ways }
import ./trails { Place, Trails }

pub type Hand = List<Size>

// The sites on a hand's cards, with repeats. A hand's price is the price of these.
pub spec fn sites_on(deck: [Card], hand: [Size]) -> [Place] {
  opaque

  claim every card in hand {
    if card < deck.size {
      every site in deck[card].sites { result.has(site) }
    }
  }

  claim every site in result {
    any card in hand { card < deck.size and deck[card].sites.has(site) }
  }

  card = hand.last() else return []
  sites_on(deck, hand[..hand.size - 1]) + if card < deck.size { deck[card].sites } else { [] }
}

// What the hand truly costs, or none if it's impossible.
pub spec fn hand_price(game: Game, hand: [Size]) -> Int? {
  price(game.trails, sites_on(game.cards, hand))
}

// Adding cards never makes a hand cheaper, and never makes an impossible one possible.
pub proof fn more_cards_cost_no_less(trails: Trails, deck: [Card], fewer: [Size], more: [Size]) {
  require every card in fewer { more.has(card) }

  claim if price(trails, sites_on(deck, more)) is some(cost) {
    price(trails, sites_on(deck, fewer)) is some(less) and less <= cost
  }

  cheapest.more_sites_cost_no_less(trails, sites_on(deck, fewer), sites_on(deck, more))
}

// Returns the sites that a hand's network has to connect.
pub fn sites_of(deck: [Card], hand: [Size]) -> List<Place> {
  // They're the sites on its cards, with none left out and none added.
  claim every card in hand {
    every site in deck[card].sites { result.has(site) }
  }

  claim every site in result {
    any card in hand { deck[card].sites.has(site) }
  }

  claim cheapest.same_sites(result, sites_on(deck, hand)) and are_different(result)

  var sites = List<Place>()
  for card in hand {
    for site in deck[card].sites { sites.push_unique(site) }
  }

  sites
}

// No hand of this size has more sites than this.
pub fn most_sites(deck: [Card], size: Size) -> Int {
  claim every hand: List<Size> {
    if is_hand(0, deck.size, size, hand) { site_count(deck, hand) <= result }
  }

  sizes = deck.map(card => Int(card.sites.size)).sorted()
  all_sites = sites_in(deck)
  prove every hand: List<Size> {
    if is_hand(0, deck.size, size, hand) {
      site_count(deck, hand) <= min(sizes.last_items(size).sum(), all_sites.size)
    }
  } by {
    counting.largest_are_a_limit(deck, sizes, hand)
    counting.fewer_sites(counting.without_repeats(sites_on(deck, hand)), all_sites.keys())
  }

  min(sizes.last_items(size).sum(), all_sites.size)
}

// Calls `visit` with every hand of `size` different cards, in dictionary order. Neighbors in that
// order share most of their cards, and so most of the table's rows.
pub fn each_hand<E>(deck_size: Size, size: Size, visit: fn([Size]) fails E) {
  require 1 <= size <= deck_size
  claim before hand_over(hand, _) {
    all_hands(0, deck_size, size).get(hand_over.calls.size) == hand
  }

  claim if succeeds { hand_over.calls.size == ways(deck_size, size) }

  var hand: Hand = List.filled_by(size, card => card)
  proof dictionary.run_comes_first(deck_size, 0, hand)
  loop {
    invariant is_hand(0, deck_size, size, hand)
      and number_of(deck_size, hand) == hand_over.calls.size

    proof dictionary.none_is_missing(deck_size, size, hand)
    hand_over(hand, visit)
    if not advance(edit hand, deck_size) { return }
  }
}

// A claim can count this function's calls, but not a closure's.
inline fn hand_over<E>(hand: [Size], visit: fn([Size]) fails E) { visit(hand) }

// Moves on to the next hand in dictionary order, or returns false if this is the last.
pub inline fn advance(edit hand: [Size], deck_size: Size) -> Bool {
  proved require is_hand(0, deck_size, hand.size, hand)
  claim is_hand(0, deck_size, old hand.size, hand)
  claim if result {
    number_of(deck_size, hand) == number_of(deck_size, old hand) + 1
  }

  claim result or number_of(deck_size, old hand) == ways(deck_size, hand.size) - 1

  // Advance the last card that has room to, and put the later ones right after it.
  var at = hand.size - 1
  while hand[at] == deck_size - hand.size + at {
    if at == 0 { return false }
    at -= 1
  }

  proof {
    dictionary.later_by_card(deck_size, hand, at)
    dictionary.top_run_comes_last(deck_size, hand[at + 1..])
  }

  hand[at] += 1
  for later in at + 1..hand.size {
    invariant hand[..at] == (old hand)[..at]
    invariant every i in at..later { hand[i] == (old hand)[at] + 1 + i - at }

    hand[later] = hand[later - 1] + 1
  }

  proof {
    dictionary.later_adds_up(deck_size, hand.size, hand, at)
    dictionary.run_comes_first(deck_size, hand[at], hand[at..])
  }

  true
}
