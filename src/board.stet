// A map and a deck, ready for pricing hands with the pruned table.
import ./atlas { Atlas, unreachable }
import ./forest { fits }
import ./game { Card }
import ./lineup { Lineup }
import ./trails { Place, Segment, Trails }

pub type Board {
  pub readonly map: Atlas,
  pub readonly deck: List<Card>,
  pub readonly zones: List<Place?>,  // by card
  is_one_zone: Bool,
}

pub fn Board.new(take trails: Trails, take deck: List<Card>) -> Board {
  proved require fits(trails, unreachable - 1)
  claim result.map.trails == trails and result.deck == deck

  map = Atlas.new(trails)
  zones = deck.map(card => map.zone_of(card.sites))
  is_one_zone = zones.all(zone => zone is not none and zone == zones[0])
  Board { map, deck, zones, is_one_zone }
}

pub fn Board.without(self, segment: Segment) -> Board {
  proof forest.fits_without(@map.trails, [segment.id], unreachable - 1)
  Board.new(@map.trails.without([segment.id]), @deck)
}

pub inline fn Board.is_possible(self, hand: [Size]) -> Bool {
  @is_one_zone or hand.all(card => @zones[card] is not none and @zones[card] == @zones[hand[0]])
}

pub fn Board.lineup(self, hand: [Size]) -> Lineup { Lineup.of_hand(@map, @deck, hand) }
