// Hands of cards. A hand is a list of positions in the deck.
import ./game { Card }
import ./trails { Place }

pub type Hand = List<Size>

// Returns the sites that a hand's network has to connect.
pub fn sites_of(deck: [Card], hand: [Size]) -> List<Place> {
  // They're the sites on its cards, with none left out and none added.
  claim every card in hand {
    every site in deck[card].sites { result.has(site) }
  }

  claim every site in result {
    any card in hand { deck[card].sites.has(site) }
  }

  var sites = List<Place>()
  for card in hand {
    for site in deck[card].sites { sites.push_unique(site) }
  }

  sites
}
