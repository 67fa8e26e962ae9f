// Prices runs of a deal's hands. Cores can do so at the same time, since they only read this.
import ./atlas { Atlas }
import ./deal { Deal }
import ./game { Card, Game }
import ./lineup { Lineup }
import ./solver
import ./trails { Place }

pub type Prices {
  pub readonly deal: Deal,
  pub readonly map: Atlas,
  pub readonly deck: List<Card>,
  pub readonly zones: List<Place?>,  // by card
}

// Returns none if the game needs the plain table.
pub fn Prices.new(game: Game, size: Size) -> Prices? {
  if not solver.suits(game, size) { return none }

  map = Atlas.new(game.trails)
  zones = game.cards.map(card => map.zone_of(card.sites))
  Prices { deal: try Deal.new(game.cards.size, size), map, deck: game.cards, zones }
}

pub inline fn Prices.is_possible(self, hand: [Size]) -> Bool {
  zone = @zones[hand[0]]
  zone is not none and hand.all(card => @zones[card] == zone)
}

// Returns the costs of the hands whose numbers are in `first..end`, with none for an impossible
// one.
pub fn Prices.costs(self, first: Size, end: Size) -> List<u16?> {
  var costs = List<u16?>(), open = List<Size>(), lineups = List<Lineup>()
  @deal.each_hand(first, end, hand => {
    if @is_possible(hand) {
      open.push(costs.size)
      lineups.push(Lineup.of_hand(@map, @deck, hand))
    }

    costs.push(none)
  })

  for i, cost in solver.costs(@map, lineups) { costs[open[i]] = cost }
  costs
}
