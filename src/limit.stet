// Refuses a hand that has too many sites to price, before a report starts on any hand.
import ./game { Game }
import ./hands { Hand }
import ./subsets { max_sites }
import ./trails { Place }

pub data TooLarge { hand: Hand, card_names: List<Text>, site_count: Size }

pub fn TooLarge.message(self) -> Text {
  names = @card_names.join(", ")
  "a hand has {@site_count} sites, and at most {max_sites} can be priced: {names}"
}

pub fn check_hand(game: Game, hand: [Size]) {
  sites = hands.sites_of(game.cards, hand)
  if sites.size > max_sites and piece_of(game.trails.pieces(), sites) is not none {
    card_names = hand.map(card => copy game.cards[card].name)
    fail TooLarge { hand: copy hand, card_names, site_count: sites.size }
  }
}

// Returns the piece of the map that holds all of the sites, or none if they can't be connected.
fn piece_of(pieces: [Place], sites: [Place]) -> Place? {
  piece = pieces[sites[0]]
  if sites.all(site => pieces[site] == piece) { piece } else { none }
}
