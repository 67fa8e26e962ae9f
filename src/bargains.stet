// Finds the hands that cost least compared with their cards priced one by one.
import ./atlas { Atlas }
import ./forest { fits }
import ./game { Card, Game }
import ./hands { Hand }
import ./lineup { Lineup }
import ./pricer { Pricer }
import ./prices { Prices }
import ./solver

pub data Bargain { hand: Hand, together: Int, apart: Int } where 0 <= together < apart

pub fn Bargain.saving(self) -> Int { @apart - @together }

// Returns at most `top` bargains. The largest saving is first, then the cheaper hand, and then the
// one that's dealt first.
pub fn best(game: Game, size: Size, top: Int) -> List<Bargain> {
  if top <= most_to_search_for and solver.suits(game, size) {
    return best_by_search(game, size, top)
  }

  match Prices.new(game, size) {
    some(prices) => best_of_pages(prices, top)
    none => best_of_all(game, size, top)
  }
}

// A search has one core, and for a longer list it would price too many of the hands anyway.
const most_to_search_for = 1000

// Prices every hand on all cores.
fn best_of_pages(prices: Prices, top: Int, page_size: Size = 512) -> List<Bargain> {
  board = prices.board
  alone = List.filled_by(board.deck.size, card => {
    if board.is_possible([card]) {
      solver.costs(board.map, [board.lineup([card])]).first()
    } else {
      none
    }
  })

  var kept = List<Bargain>()
  prices.each_page(
    page_size,
    (first, end) => {
      costs = prices.costs(first, end)
      var found = List<Bargain>()
      prices.deal.each_hand(first, end, (number, hand) => {
        together = Int(costs[number - first] else return)
        apart =
          hand.sum(card => Int(alone[card] else panic("a possible hand has only possible cards")))
        if together < apart { found.push(Bargain { hand: copy hand, together, apart }) }
      })

      found
    },
    found => {
      kept.extend(found)
      if kept.size / 2 > top { keep_best(edit kept, top) }
    },
  )

  keep_best(edit kept, top)
  kept
}

// The plain way, which prices every hand.
fn best_of_all(game: Game, size: Size, top: Int) -> List<Bargain> {
  var pricer = Pricer.new(game.trails), kept = List<Bargain>()
  alone = game.cards.map(card => pricer.cost(card.sites))
  hands.each_hand(game.cards.size, size, hand => {
    together = pricer.cost(hands.sites_of(game.cards, hand)) else return
    apart = hand.sum(card => alone[card] else panic("a possible hand has only possible cards"))
    if together < apart { kept.push(Bargain { hand: copy hand, together, apart }) }
    if kept.size / 2 > top { keep_best(edit kept, top) }
  })

  keep_best(edit kept, top)
  kept
}

fn keep_best(edit bargains: List<Bargain>, top: Int) {
  bargains.sort_by(bargain => (-bargain.saving(), bargain.together, bargain.hand[..]))
  bargains.truncate(top)
}

// Adding a card never makes a hand cheaper, so it adds at most its own cost to the saving. Hands
// are built a card at a time, dearest first, and given up once they can't catch the best so far.
fn best_by_search(game: Game, size: Size, top: Int) -> List<Bargain> {
  proved require fits(game.trails, atlas.unreachable - 1)

  map = Atlas.new(game.trails)
  var zones = Map<Size, List<Size>>()
  for position, card in game.cards {
    if map.zone_of(card.sites) is some(zone) { zones.get_or_insert(zone, []).push(position) }
  }

  var search = Search { size, top }
  for _, cards in zones {
    alone = solver.costs(map, cards.map(card => Lineup.of_hand(map, game.cards, [card])))
    offers = List.filled_by(cards.size, i => Offer { card: cards[i], alone: alone[i] })
    search.extend(map, game.cards, offers.sorted_by(offer => -offer.alone), Partial {})
  }

  keep_best(edit search.kept, top)
  search.kept
}

data Offer { card: Size, alone: Int }
data Partial { hand: Hand = [], together: Int = 0, apart: Int = 0 }
type Search { size: Size, top: Int, kept: List<Bargain> = [], least_saving: Int = 1 }

// Tries each way to finish the hand from the offers, which are sorted with the dearest first.
fn Search.extend(edit self, map: Atlas, deck: [Card], offers: [Offer], partial: Partial) {
  missing = @size - partial.hand.size
  if missing == 0 { return @keep(partial) }
  if not @could_win(partial, offers) { return }

  var lineups = List<Lineup>(), hand = partial.hand + [0]
  while @could_win(partial, offers[lineups.size..]) {
    hand[partial.hand.size] = offers[lineups.size].card
    lineups.push(Lineup.of_hand(map, deck, hand))
  }

  for i, together in solver.costs(map, lineups) {
    hand[partial.hand.size] = offers[i].card
    apart = partial.apart + offers[i].alone
    @extend(map, deck, offers[i + 1..], Partial { hand: copy hand, together, apart })
  }
}

// A tie in saving could still win, on cost or on order.
fn Search.could_win(self, partial: Partial, offers: [Offer]) -> Bool {
  missing = @size - partial.hand.size
  missing <= offers.size
    and partial.apart + offers[..missing].sum(offer => offer.alone) - partial.together
      >= @least_saving
}

fn Search.keep(edit self, found: Partial) {
  if not @could_win(found, []) { return }

  @kept.push(Bargain { hand: found.hand.sorted(), together: found.together, apart: found.apart })
  if @kept.size / 2 >= @top {
    keep_best(edit @kept, @top)
    @least_saving = @kept[@top - 1].saving()
  }
}
