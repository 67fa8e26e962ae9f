// Chooses the table that prices a deck's hands. Every choice for a whole deck is made here, from
// the estimates in forecast.stet. It changes the time and the memory, and never an answer.
//
// The plain table, in subsets.stet, can price any game. The pruned one, in pruned.stet, is usually
// far quicker. Where it's chosen, a Solver still gives a plain table each hand that it can't prune.
import ./atlas { Atlas, unreachable }
import ./board { Board }
import ./deal { Deal }
import ./forecast
import ./game { Game }
import ./lineup
import ./pricer { Pricer, Room }
import ./prices { Prices }
import ./solver { Solver }
import ./theory/forest { fits }
import ./trails { Trails }

// A way to price every hand.
pub type Method = pruned(Prices) | plain(Room)

pub spec fn Method.is_for(self, game: Game, size: Size) -> Bool {
  if self is :pruned(prices) {
    prices.board.map.trails == game.trails
      and prices.board.deck == game.cards
      and prices.deal.size == size
  }
}

pub fn Method.choose(game: Game, size: Size) -> Method {
  require size > 0
  claim result.is_for(game, size)

  // The game may need the plain table.
  if not can_prune(game.trails, size) { return :plain(:usual) }
  deal = Deal.new(game.cards.size, size) else return :plain(:usual)

  // Or one plain table for the whole deck may be quicker. It has to have room for all of the sites,
  // or it would fill the same rows over and over.
  if forecast.one_table_for_many_hands(game, deal) is some(site_count) {
    return :plain(:whole_deck(site_count))
  }

  board = Board.new(game.trails, game.cards)
  if forecast.one_table_for_large_hands(board, deal) is some(site_count) {
    return :plain(:whole_deck(site_count))
  }

  :pruned(Prices.new(board, deal))
}

// `bargains` can also search, and then it prices only the hands that might be among the best.
pub type BargainMethod = search | every_hand(Method)

// A search has one core, and for a longer list it would price too many of the hands anyway.
const most_to_search_for = 1000

pub fn BargainMethod.choose(game: Game, size: Size, top: Int) -> BargainMethod {
  claim match result {
    :search => fits(game.trails, unreachable - 1)
    :every_hand(chosen) => chosen.is_for(game, size)
  }

  if top <= most_to_search_for and can_prune(game.trails, size) { return :search }
  :every_hand(Method.choose(game, size))
}

// A search keeps one table for all of its hands.
pub type SearchTable = pruned(Solver) | plain(Pricer)

pub spec fn SearchTable.is_for(self, map: Atlas) -> Bool {
  match self {
    :pruned(pruning) => pruning.map == map
    :plain(plain) => plain.trails() == map.trails
  }
}

pub fn SearchTable.choose(board: Board, size: Size) -> SearchTable {
  claim result.is_for(board.map)

  // A search fills too few rows to pay for a table with room for all of the deck's sites.
  plain = Pricer.new(board.map.trails, :usual)
  if forecast.search_favors_one_table(board, size) { return :plain(plain) }
  :pruned(Solver.new(board.map, plain))
}

// Says whether the pruned table suits this map and size of hand, even after a segment is lost. The
// cards don't matter, since limit.stet has already refused any hand that's too large.
pub fn can_prune(trails: Trails, size: Size) -> Bool {
  claim if result { fits(trails, unreachable - 1) }

  // A hand with more cards than sites is mostly repeats, which the plain table does well.
  if trails.place_count > atlas.max_places or size > lineup.max_lineup_size { return false }
  not has_large_costs(trails)
}

// Says whether a network might cost too much for the pruned table's widest cells.
pub fn has_large_costs(trails: Trails) -> Bool {
  claim result or fits(trails, unreachable - 1)

  pricer.cost_bound(trails) >= unreachable - 1
}
