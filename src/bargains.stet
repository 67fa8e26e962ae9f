// Finds the hands that cost least compared with their cards priced one by one.
import ./atlas
import ./board { Board }
import ./card_costs { are_card_costs }
import ./game { Card, Game }
import ./hands { Hand, sites_on }
import ./method { BargainMethod, SearchTable }
import ./pricer { Pricer, Room }
import ./prices { Prices }
import ./roster { Roster }
import ./solver
import ./theory/cheapest { price }
import ./theory/dictionary { is_hand }
import ./theory/forest { fits }
import ./trails { Place, Trails }

part proofs/bargains

pub data Bargain { hand: Hand, together: Int, apart: Int } where 0 <= together < apart

pub fn Bargain.saving(self) -> Int { @apart - @together }

// Each has the true price of its hand, and the sum of the true prices of its cards.
pub spec fn are_true(bargains: [Bargain], trails: Trails, deck: [Card]) -> Bool {
  every bargain in bargains {
    price(trails, sites_on(deck, bargain.hand)) == bargain.together
      and bargain.apart == price_apart(trails, deck, bargain.hand)
  }
}

pub spec fn price_apart(trails: Trails, deck: [Card], hand: [Size]) -> Int {
  hand.sum(card => price_alone(trails, deck, card))
}

pub spec fn price_alone(trails: Trails, deck: [Card], card: Size) -> Int {
  price(trails, sites_on(deck, [card])) else 0
}

// Returns at most `top` bargains. The largest saving is first, then the cheaper hand, and then the
// one that's dealt first.
pub fn best(game: Game, size: Size, top: Int) -> List<Bargain> {
  claim if succeeds { are_true(result, game.trails, game.cards) }

  match BargainMethod.choose(game, size, top) {
    :search => best_by_search(game, size, top)
    :every_hand(:pruned(prices)) => best_of_pages(prices, top)
    :every_hand(:plain(room)) => best_of_all(game, size, top, room)
  }
}

// Prices every hand on all cores.
fn best_of_pages(prices: Prices, top: Int) -> List<Bargain> {
  claim are_true(result, prices.board.map.trails, prices.board.deck)

  board = prices.board
  alone = card_costs.by_pruned_table(board)
  var kept = List<Bargain>()
  prices.each_page(
    (first, end) => bargains_among(prices, alone, first, end),
    found => {
      invariant are_true(kept, board.map.trails, board.deck)

      kept.extend(found)
      if kept.size / 2 > top { keep_best(edit kept, top) }
    },
  )

  keep_best(edit kept, top)
  kept
}

fn bargains_among(prices: Prices, alone: [Int?], first: Size, end: Size) -> List<Bargain> {
  proved require are_card_costs(prices.board.map.trails, prices.board.deck, alone)
  claim are_true(result, prices.board.map.trails, prices.board.deck)

  costs = prices.costs(first, end)
  var found = List<Bargain>()
  prices.deal.each_hand(first, end, (number, hand) => {
    invariant are_true(found, prices.board.map.trails, prices.board.deck)

    together = Int(costs[number - first] else return)
    apart = cost_apart(alone, hand)
    if together < apart { found.push(Bargain { hand: copy hand, together, apart }) }
  })

  found
}

inline fn cost_apart(alone: [Int?], hand: [Size]) -> Int {
  claim every card in hand { card < alone.size }
  claim result == hand.sum(card => (alone.get(card) else none) else 0)

  hand.sum(card => alone[card] else panic("a possible hand has only possible cards"))
}

// The plain way, which prices every hand.
fn best_of_all(game: Game, size: Size, top: Int, room: Room) -> List<Bargain> {
  claim if succeeds { are_true(result, game.trails, game.cards) }

  var pricer = Pricer.new(game.trails, room)
  alone = card_costs.by_plain_table(edit pricer, game)
  var kept = List<Bargain>()
  hands.each_hand(game.cards.size, size, hand => {
    invariant pricer.trails() == game.trails and are_true(kept, game.trails, game.cards)

    together = pricer.hand_cost(game.cards, hand) else return
    apart = cost_apart(alone, hand)
    if together < apart { kept.push(Bargain { hand: copy hand, together, apart }) }
    if kept.size / 2 > top { keep_best(edit kept, top) }
  })

  keep_best(edit kept, top)
  kept
}

fn keep_best(edit bargains: List<Bargain>, top: Int) {
  claim every bargain in bargains { (old bargains).has(bargain) }

  bargains.sort_by(bargain => (-bargain.saving(), bargain.together, bargain.hand[..]))
  bargains.truncate(top)
}

// Adding a card never makes a hand cheaper, so it adds at most its own cost to the saving. Hands
// are built a card at a time, dearest first, and given up once they can't catch the best so far.
fn best_by_search(game: Game, size: Size, top: Int) -> List<Bargain> {
  require size > 0
  proved require fits(game.trails, atlas.unreachable - 1)
  claim are_true(result, game.trails, game.cards)

  board = Board.new(game.trails, game.cards)
  var search = Search { board, size, top, table: SearchTable.choose(board, size) }
  for _, offers in offers_by_piece(board) {
    search.extend(offers.sorted_by(offer => -offer.alone), Partial {})
  }

  var kept = copy search.kept
  keep_best(edit kept, top)
  kept
}

// A possible hand has all of its cards from one piece of the map.
fn offers_by_piece(board: Board) -> Map<Place, List<Offer>> {
  claim every _, offers in result {
    every offer in offers { board.price([offer.card]) == offer.alone }
  }

  var by_piece = Map<Place, List<Offer>>()
  for card, cost in card_costs.by_pruned_table(board) {
    if board.pieces[card] is some(piece) and cost is some(alone) {
      by_piece.get_or_insert(piece, []).push(Offer { card, alone })
    }
  }

  by_piece
}

data Offer { card: Size, alone: Int }
data Partial { hand: Hand = [], together: Int = 0, apart: Int = 0 }

type Search {
  board: read Board,
  size: Size,
  top: Int,
  table: SearchTable,
  kept: List<Bargain> = [],
  least_saving: Int = 1,
}
  claim are_true(@kept, @board.map.trails, @board.deck)
  claim @table.is_for(@board.map)
  claim every method { @board == old @board and @size == old @size }

// The offers have their cards' true prices, with the dearest first.
spec fn are_offers(board: Board, offers: [Offer]) -> Bool {
  (every offer in offers { board.price([offer.card]) == offer.alone })
    and every j in 0..offers.size {
      every i in 0..j { offers[i].alone >= offers[j].alone }
    }
}

spec fn Partial.is_true(self, board: Board) -> Bool {
  @apart == price_apart(board.map.trails, board.deck, @hand)
    and if @hand.is_empty() { @together == 0 } else { board.price(@hand) == @together }
}

// Tries each way to finish the hand from the offers.
fn Search.extend(edit self, offers: [Offer], partial: Partial) {
  proved require are_offers(@board, offers),
    partial.is_true(@board),
    partial.hand.size <= @size,
    @size > 0

  missing = @size - partial.hand.size
  if missing == 0 { return @keep(partial) }
  if not @could_win(partial, offers) { return }

  var rosters = List<Roster>(), hand = partial.hand + [0]
  while @could_win(partial, offers[rosters.size..]) {
    invariant hand.size == partial.hand.size + 1
      and partial.hand.is_prefix_of(hand)
      and rosters.size <= offers.size
    invariant every i, roster in rosters {
      @board.has_roster(roster, partial.hand + [offers[i].card])
    }

    hand[partial.hand.size] = offers[rosters.size].card
    prove hand == partial.hand + [offers[rosters.size].card]
    rosters.push(@board.roster(hand))
  }

  for i, together in @costs(rosters) {
    invariant @board == old @board and @size == old @size
    invariant hand.size == partial.hand.size + 1 and partial.hand.is_prefix_of(hand)

    hand[partial.hand.size] = offers[i].card
    prove hand == partial.hand + [offers[i].card]
    apart = partial.apart + offers[i].alone
    @extend(offers[i + 1..], Partial { hand: copy hand, together, apart })
  }
}

fn Search.costs(edit self, rosters: [Roster]) -> List<u16> {
  proved require solver.are_on(@board.map, rosters)
  claim result.size == rosters.size
  claim every i, roster in rosters { price(@board.map.trails, roster.listed()) == Int(result[i]) }

  match edit @table {
    :pruned(pruning) => pruning.costs(rosters)
    :plain(plain) => rosters.map(roster => plain.roster_cost(roster))
  }
}

// A tie in saving could still win, on cost or on order.
fn Search.could_win(self, partial: Partial, offers: [Offer]) -> Bool {
  proved require are_offers(@board, offers), partial.is_true(@board), partial.hand.size <= @size

  // If it gives up, then however the hand is finished from the offers, it saves too little.
  claim result or every picks: List<Size> {
    if is_hand(0, offers.size, @size - partial.hand.size, picks) {
      saves_less(@board, finished(partial, offers, picks), @least_saving)
    }
  }

  missing = @size - partial.hand.size
  prove every picks: List<Size> {
    if is_hand(0, offers.size, missing, picks) {
      missing <= offers.size
        and saves_less(
          @board,
          finished(partial, offers, picks),
          partial.apart + offers[..missing].sum(offer => offer.alone) - partial.together + 1,
        )
    }
  } by {
    cards_save_at_most_their_cost(@board, partial, offers, picks)
  }

  missing <= offers.size
    and partial.apart + offers[..missing].sum(offer => offer.alone) - partial.together
      >= @least_saving
}

fn Search.keep(edit self, found: Partial) {
  proved require found.is_true(@board), found.hand.size == @size, @size > 0

  if not @could_win(found, []) { return }

  hand = found.hand.sorted()
  proof {
    hands.more_cards_cost_no_less(@board.map.trails, @board.deck, hand, found.hand)
    hands.more_cards_cost_no_less(@board.map.trails, @board.deck, found.hand, hand)
  }

  @kept.push(Bargain { hand, together: found.together, apart: found.apart })
  if @kept.size / 2 >= @top {
    keep_best(edit @kept, @top)
    @least_saving = @kept[@top - 1].saving()
  }
}

// The hand, with the cards of the offers at these positions.
spec fn finished(partial: Partial, offers: [Offer], picks: [Size]) -> [Size] {
  partial.hand + picks.map(at => offers.get(at)?.card else 0)
}

spec fn saves_less(board: Board, hand: [Size], saving: Int) -> Bool {
  together = board.price(hand) else return true
  price_apart(board.map.trails, board.deck, hand) - together < saving
}
