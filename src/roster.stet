// A hand's sites, as the solver takes them. Only a hand with few enough has a lineup, which the
// pruned table needs.
import ./atlas { Atlas }
import ./game { Card }
import ./hands { sites_on }
import ./lineup { Lineup, are_different }
import ./theory/cheapest { same_sites }
import ./trails { Place, Trails }

pub type Roster = few(Lineup) | many(List<Place>)

pub spec fn Roster.listed(self) -> [Place] {
  match self {
    :few(line) => line.listed()
    :many(places) => places
  }
}

pub spec fn Roster.is_on(self, trails: Trails) -> Bool {
  match self {
    :few(line) => line.is_on(trails)
    :many(places) => places.size >= 2
      and are_different(places)
      and every place in places { place < trails.place_count }
  }
}

pub fn Roster.of_hand(map: Atlas, deck: [Card], hand: [Size]) -> Roster {
  // Its sites are those on the hand's cards, with none left out and none added.
  claim result.is_on(map.trails) and same_sites(result.listed(), sites_on(deck, hand))

  line = Lineup.of_hand(map, deck, hand) else return Roster.of_many(map, hands.sites_of(deck, hand))
  :few(line)
}

pub fn Roster.of_many(map: Atlas, take places: List<Place>) -> Roster {
  require places.size >= 2, every place in places { place < map.trails.place_count }
  proved require are_different(places)
  claim result.is_on(map.trails) and result.listed() == places

  :many(places)
}

pub fn Roster.places(self) -> List<Place> {
  claim result == @listed()

  match self {
    :few(line) => line.places()
    :many(places) => places
  }
}
