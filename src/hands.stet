// Hands of cards. A hand is a list of positions in the deck.
import ./game { Card }
import ./trails { Place }

pub type Hand = List<Size>

// Returns the sites that a hand's network has to connect.
pub fn sites_of(deck: [Card], hand: [Size]) -> List<Place> {
  // They're the sites on its cards, with none left out and none added.
  claim every card in hand {
    every site in deck[card].sites { result.has(site) }
  }

  claim every site in result {
    any card in hand { deck[card].sites.has(site) }
  }

  var sites = List<Place>()
  for card in hand {
    for site in deck[card].sites { sites.push_unique(site) }
  }

  sites
}

// Calls `visit` with every hand of `size` different cards, in dictionary order. Neighbors in that
// order share most of their cards, and so most of the table's rows.
pub fn each_hand<E>(deck_size: Size, size: Size, visit: fn([Size]) fails E) {
  require 1 <= size <= deck_size

  var hand: Hand = List.filled_by(size, card => card)
  loop {
    visit(hand)
    if not advance(edit hand, deck_size) { return }
  }
}

// Moves on to the next hand in dictionary order, or returns false if this is the last.
pub inline fn advance(edit hand: [Size], deck_size: Size) -> Bool {
  // Advance the last card that has room to, and put the later ones right after it.
  var at = hand.size - 1
  while hand[at] == deck_size - hand.size + at {
    if at == 0 { return false }
    at -= 1
  }

  hand[at] += 1
  for later in at + 1..hand.size { hand[later] = hand[later - 1] + 1 }
  true
}
