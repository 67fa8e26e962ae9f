// Refuses a hand that has too many sites to price, before a report starts on any hand.
import ./game { Card, Game }
import ./hands { Hand }
import ./subsets { max_sites }
import ./trails { Place }

pub data TooLarge { hand: Hand, card_names: List<Text>, site_count: Size }

pub fn TooLarge.message(self) -> Text {
  names = @card_names.join(", ")
  "a hand has {@site_count} sites, and at most {max_sites} can be priced: {names}"
}

pub fn check_hand(game: Game, hand: [Size]) {
  sites = hands.sites_of(game.cards, hand)
  if sites.size > max_sites and piece_of(game.trails.pieces(), sites) is not none {
    card_names = hand.map(card => copy game.cards[card].name)
    fail TooLarge { hand: copy hand, card_names, site_count: sites.size }
  }
}

// Refuses the first hand of this size that's too large, in dictionary order. A hand can be
// connected just if its cards are in one zone, so only those hands are tried.
pub fn check_hands(game: Game, size: Size) {
  require size > 0

  found = zones(game).filter_map(cards => first_in_zone(game, cards, size))
  if found.min() is some(hand) { check_hand(game, hand) }
}

// Groups the cards by the piece of the map that they're in, and leaves out those that are in none.
fn zones(game: Game) -> List<List<Size>> {
  pieces = game.trails.pieces()
  var by_piece = List.filled(pieces.size, List<Size>())
  for at, card in game.cards {
    if piece_of(pieces, card.sites) is some(piece) { by_piece[piece].push(at) }
  }

  by_piece
}

// Returns the piece of the map that holds all of the sites, or none if they can't be connected.
fn piece_of(pieces: [Place], sites: [Place]) -> Place? {
  piece = pieces[sites[0]]
  if sites.all(site => pieces[site] == piece) { piece } else { none }
}

// Returns the first hand from these cards that has too many sites.
fn first_in_zone(game: Game, cards: [Size], size: Size) -> Hand? {
  if cards.size < size { return none }

  // `bargains` can search a deck with far too many hands to try, but only one that passes this.
  deck: List<Card> = cards.map(card => game.cards[card])
  if hands.most_sites(deck, size) <= max_sites { return none }

  var counter = SiteCounter.new(game.trails.place_count)
  var picks: Hand = List.filled_by(size, at => at)
  while counter.count(deck, picks) <= max_sites {
    if not hands.advance(edit picks, deck.size) { return none }
  }

  picks.map(at => cards[at])
}

// Counts a hand's different sites much faster than listing them would.
type SiteCounter {
  turn: Int,
  last_seen: List<Int>,  // by place, the latest turn whose hand had it
}

fn SiteCounter.new(place_count: Size) -> SiteCounter {
  SiteCounter { turn: 0, last_seen: List.filled(place_count, 0) }
}

fn SiteCounter.count(edit self, deck: [Card], hand: [Size]) -> Int {
  @turn += 1
  var count = 0
  for card in hand {
    for site in deck[card].sites {
      count += Int(@last_seen[site] != @turn)
      @last_seen[site] = @turn
    }
  }

  count
}
