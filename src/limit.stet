// Refuses a hand that has too many sites to price, before a report starts on any hand.
import ./game { Card, Game }
import ./hands { Hand, sites_on }
import ./subsets { max_sites }
import ./theory/cheapest { price }
import ./theory/counting { site_count }
import ./theory/dictionary { is_hand, number_of }
import ./theory/pieces { connects, piece }
import ./trails { Place, Trails, piece_of }

part proofs/limit

pub spec fn is_too_large(game: Game, hand: [Size]) -> Bool {
  site_count(game.cards, hand) > 24 and price(game.trails, sites_on(game.cards, hand)) is not none
}

pub spec fn has_too_large(game: Game, size: Size) -> Bool {
  any hand: List<Size> {
    is_hand(0, game.cards.size, size, hand) and is_too_large(game, hand)
  }
}

// The refusal that a user sees. It keeps a table from ever failing with `TooManySites`.
pub data TooLarge { hand: Hand, card_names: List<Text>, site_count: Size }

// Its hand really is too large, and has these cards and this many sites.
pub spec fn TooLarge.is_true(self, game: Game) -> Bool {
  is_too_large(game, @hand)
    and @site_count == site_count(game.cards, @hand)
    and @card_names.size == @hand.size
    and every i, card in @hand {
      card < game.cards.size and @card_names[i] == game.cards[card].name
    }
}

pub fn TooLarge.message(self) -> Text {
  names = @card_names.join(", ")
  "a hand has {@site_count} sites, and at most {max_sites} can be priced: {names}"
}

pub fn check_hand(game: Game, hand: [Size]) {
  claim fails == is_too_large(game, hand)
  claim if fails TooLarge(refusal) { refusal.is_true(game) and refusal.hand == hand }

  sites = hands.sites_of(game.cards, hand)
  proof counting.counts_them(game.cards, hand, sites)
  proof cheapest.price_is_paid(game.trails, sites_on(game.cards, hand))
  if sites.size > max_sites and piece_of(game.trails.pieces(), sites) is not none {
    card_names = hand.map(card => copy game.cards[card].name)
    fail TooLarge { hand: copy hand, card_names, site_count: sites.size }
  }
}

// Refuses the first hand of this size that's too large, in dictionary order. A hand can be
// connected just if its cards are in one piece, so only those hands are tried.
pub fn check_hands(game: Game, size: Size) {
  require size > 0
  claim fails == has_too_large(game, size)
  claim if fails TooLarge(refusal) {
    refusal.is_true(game) and is_hand(0, game.cards.size, size, refusal.hand)
  }

  var found = List<Hand>()
  all = cards_by_piece(game)
  for name, cards in all {
    invariant every hand in found {
      is_hand(0, game.cards.size, size, hand) and is_too_large(game, hand)
    }

    invariant if found.is_empty() {
      every earlier in 0..name { has_few_sites(game.cards, all[earlier], size) }
    }

    hand = first_in_piece(game, cards, size) else continue
    proof cheapest.price_is_paid(game.trails, sites_on(game.cards, hand))
    found.push(hand)
  }

  prove every hand: List<Size> {
    if found.is_empty() and is_hand(0, game.cards.size, size, hand) { not is_too_large(game, hand) }
  } by {
    is_in_a_piece(game, all, size, hand)
  }

  if found.min() is some(hand) { check_hand(game, hand) }
}

// Groups the cards by the piece of the map that they're in, and leaves out those that are in none.
fn cards_by_piece(game: Game) -> List<List<Size>> {
  claim are_grouped_by_piece(game, result, game.cards.size)

  pieces = game.trails.pieces()
  var by_piece = List.filled(pieces.size, List<Size>())
  for at, card in game.cards {
    invariant are_grouped_by_piece(game, by_piece, at)

    if piece_of(pieces, card.sites) is some(piece) { by_piece[piece].push(at) }
  }

  by_piece
}

// Returns the first hand from these cards that has too many sites.
fn first_in_piece(game: Game, cards: [Size], size: Size) -> Hand? {
  proved require is_hand(0, game.cards.size, cards.size, cards)
  claim if result is some(hand) {
    is_from(cards, size, hand) and site_count(game.cards, hand) > max_sites
  } else {
    has_few_sites(game.cards, cards, size)
  }

  proof if cards.size < size { too_few_for_a_hand(game.cards, cards, size) }
  if cards.size < size { return none }

  deck: List<Card> = cards.map(card => game.cards[card])
  found = first_in_deck(deck, size, game.trails.place_count)
  proof if found is none { has_no_other_hands(game.cards, cards, deck, size) }
  picks = try found
  picks.map(at => cards[at])
}

fn first_in_deck(deck: [Card], size: Size, place_count: Size) -> Hand? {
  require 0 < size <= deck.size
  claim if result is some(hand) {
    is_hand(0, deck.size, size, hand) and site_count(deck, hand) > max_sites
  } else {
    have_at_most(deck, size, max_sites)
  }

  if hands.most_sites(deck, size) <= max_sites { return none }

  // `bargains` can search a deck with far too many hands to try. So this skips all the hands that
  // open with the same cards, if even the largest cards couldn't make those too large.
  most_added = most_sites_by_size(deck)
  var counter = SiteCounter.new(place_count)
  var hand: Hand = List.filled_by(size, card => card)
  proof dictionary.run_comes_first(deck.size, 0, hand)
  loop {
    // Every hand before this one is small enough.
    invariant is_hand(0, deck.size, size, hand)
      and are_small(deck, size, number_of(deck.size, hand))

    opening = counter.safe_opening(deck, hand, most_added) else return hand
    spec first = hand
    skip_to_last(edit hand, opening, deck.size)
    proof skipped_hands_are_small(deck, first, hand, opening, most_added[size - opening])
    if not hands.advance(edit hand, deck.size) { break }
  }

  proof none_is_left(deck, size)
  none
}

// Lists the most sites that a hand can have, by its size from 0 up, for as long as that's allowed.
fn most_sites_by_size(deck: [Card]) -> List<Int> {
  claim result.first() == 0 and every size, most in result { have_at_most(deck, size, most) }

  var found: List<Int> = [0]
  for size in 1..deck.size {
    most = hands.most_sites(deck, size)
    if most > max_sites { break }
    found.push(most)
  }

  found
}

// Moves on to the last hand that opens with the same cards.
fn skip_to_last(edit hand: [Size], opening: Size, deck_size: Size) {
  proved require is_hand(0, deck_size, hand.size, hand), 0 < opening <= hand.size
  claim is_hand(0, deck_size, old hand.size, hand) and hand[..opening] == (old hand)[..opening]

  proof dictionary.leaves_room(deck_size, hand, opening - 1)
  for at in opening..hand.size { hand[at] = deck_size - hand.size + at }
}

// Counts a hand's different sites much faster than listing them would.
type SiteCounter {
  turn: Int,
  last_seen: List<Int>,  // by place, the latest turn whose hand had it
}
  claim every seen in @last_seen { seen <= @turn }

fn SiteCounter.new(place_count: Size) -> SiteCounter {
  SiteCounter { turn: 0, last_seen: List.filled(place_count, 0) }
}

// Returns how many of the hand's first cards it takes to show that it's small enough, whatever its
// other cards are. It's none if the hand has too many sites.
fn SiteCounter.safe_opening(edit self, deck: [Card], hand: [Size], most_added: [Int]) -> Size? {
  proved require hand.size > 0, most_added.first() == 0
  claim if result is some(opening) {
    0 < opening <= hand.size
      and most_added.get(hand.size - opening) is some(most)
      and site_count(deck, hand[..opening]) + most <= max_sites
  } else {
    site_count(deck, hand) > max_sites
  }

  @turn += 1
  var count = 0
  spec var met: [Place] = []
  for i, card in hand {
    invariant met == sites_on(deck, hand[..i]) and has_counted(@last_seen, @turn, met, count)
    invariant i < hand.size or count > max_sites

    for site in deck[card].sites {
      count += Int(@last_seen[site] != @turn)
      @last_seen[site] = @turn
      spec met = met + [site]
    }

    if most_added.get(hand.size - 1 - i) is some(most) and count + most <= max_sites {
      return i + 1
    }
  }

  none
}
