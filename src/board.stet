// A map and a deck, ready for pricing hands with the pruned table.
import ./atlas { Atlas, is_zone_of, unreachable }
import ./game { Card }
import ./hands { sites_on }
import ./roster { Roster }
import ./theory/cheapest { price, same_sites }
import ./theory/forest { fits }
import ./trails { Place, Segment, Trails }

pub type Board {
  pub readonly map: Atlas,
  pub readonly deck: List<Card>,
  pub readonly zones: List<Place?>,  // by card
  is_one_zone: Bool,
  card_counts: List<Size>,  // by zone
}
  claim @zones.size == @deck.size
  claim every i, card in @deck { is_zone_of(@map.trails, card.sites, @zones[i]) }
  claim if @is_one_zone {
    every zone in @zones { zone is not none and zone == @zones[0] }
  }

// What the hand truly costs, or none if it's impossible.
pub spec fn Board.price(self, hand: [Size]) -> Int? { price(@map.trails, sites_on(@deck, hand)) }

pub fn Board.new(take trails: Trails, take deck: List<Card>) -> Board {
  proved require fits(trails, unreachable - 1)
  claim result.map.trails == trails and result.deck == deck

  map = Atlas.new(trails)
  zones = deck.map(card => map.zone_of(card.sites))
  is_one_zone = zones.all(zone => zone is not none and zone == zones[0])
  var card_counts = List.filled(map.trails.place_count, Size(0))
  for found in zones {
    if found is some(zone) { card_counts[zone] += 1 }
  }

  Board { map, deck, zones, is_one_zone, card_counts }
}

// Returns the card's zone, or none if no possible hand of this size holds the card.
pub fn Board.zone_with_hands(self, card: Size, size: Size) -> Place? {
  zone = try @zones[card]
  if @card_counts[zone] >= size { zone } else { none }
}

pub fn Board.without(self, segment: Segment) -> Board {
  claim result.deck == @deck and result.map.trails == @map.trails.without([segment.id])

  Board.new(@map.trails.without([segment.id]), @deck)
}

pub inline fn Board.is_possible(self, hand: [Size]) -> Bool {
  claim result == (@price(hand) is not none)

  proof possible_means_one_zone(self, hand)
  @is_one_zone or hand.all(card => @zones[card] is not none and @zones[card] == @zones[hand[0]])
}

// The roster has just the sites on the hand's cards, and so has the hand's price.
pub spec fn Board.has_roster(self, roster: Roster, hand: [Size]) -> Bool {
  roster.is_on(@map.trails)
    and same_sites(roster.listed(), sites_on(@deck, hand))
    and price(@map.trails, roster.listed()) == @price(hand)
}

pub fn Board.roster(self, hand: [Size]) -> Roster {
  claim @has_roster(result, hand)

  roster = Roster.of_hand(@map, @deck, hand)
  proof cheapest.same_sites_cost_the_same(@map.trails, roster.listed(), sites_on(@deck, hand))
  roster
}

pub proof fn possible_means_one_zone(board: Board, hand: [Size]) {
  claim (board.price(hand) is not none) == every one in hand {
    every other in hand {
      if one < board.deck.size and other < board.deck.size {
        board.zones[one] is not none and board.zones[one] == board.zones[other]
      }
    }
  }

  cheapest.price_is_paid(board.map.trails, sites_on(board.deck, hand))
  prove every i, card in board.deck { board.zones[i] is none or card.sites.has(card.sites[0]) }
}
