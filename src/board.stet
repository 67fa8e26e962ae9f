// A map and a deck, ready for pricing hands with the pruned table.
import ./atlas { Atlas, is_piece_of, unreachable }
import ./game { Card }
import ./hands { sites_on }
import ./roster { Roster }
import ./theory/cheapest { price, same_sites }
import ./theory/forest { fits }
import ./trails { Place, Segment, Trails }

pub type Board {
  pub readonly map: Atlas,
  pub readonly deck: List<Card>,
  pub readonly pieces: List<Place?>,  // by card
  is_one_piece: Bool,
  card_counts: List<Size>,  // by piece
}
  claim @pieces.size == @deck.size
  claim every i, card in @deck { is_piece_of(@map.trails, card.sites, @pieces[i]) }
  claim if @is_one_piece {
    every piece in @pieces { piece is not none and piece == @pieces[0] }
  }

// What the hand truly costs, or none if it's impossible.
pub spec fn Board.price(self, hand: [Size]) -> Int? { price(@map.trails, sites_on(@deck, hand)) }

pub fn Board.new(take trails: Trails, take deck: List<Card>) -> Board {
  proved require fits(trails, unreachable - 1)
  claim result.map.trails == trails and result.deck == deck

  map = Atlas.new(trails)
  pieces = deck.map(card => map.piece_of(card.sites))
  is_one_piece = pieces.all(piece => piece is not none and piece == pieces[0])
  var card_counts = List.filled(map.trails.place_count, Size(0))
  for found in pieces {
    if found is some(piece) { card_counts[piece] += 1 }
  }

  Board { map, deck, pieces, is_one_piece, card_counts }
}

// Returns the card's piece, or none if no possible hand of this size holds the card.
pub fn Board.piece_with_hands(self, card: Size, size: Size) -> Place? {
  piece = try @pieces[card]
  if @card_counts[piece] >= size { piece } else { none }
}

pub fn Board.without(self, segment: Segment) -> Board {
  claim result.deck == @deck and result.map.trails == @map.trails.without([segment.id])

  Board.new(@map.trails.without([segment.id]), @deck)
}

pub inline fn Board.is_possible(self, hand: [Size]) -> Bool {
  claim result == (@price(hand) is not none)

  proof possible_means_one_piece(self, hand)
  @is_one_piece or hand.all(card => @pieces[card] is not none and @pieces[card] == @pieces[hand[0]])
}

// The roster has just the sites on the hand's cards, and so has the hand's price.
pub spec fn Board.has_roster(self, roster: Roster, hand: [Size]) -> Bool {
  roster.is_on(@map.trails)
    and same_sites(roster.listed(), sites_on(@deck, hand))
    and price(@map.trails, roster.listed()) == @price(hand)
}

pub fn Board.roster(self, hand: [Size]) -> Roster {
  claim @has_roster(result, hand)

  roster = Roster.of_hand(@map, @deck, hand)
  proof cheapest.same_sites_cost_the_same(@map.trails, roster.listed(), sites_on(@deck, hand))
  roster
}

pub proof fn possible_means_one_piece(board: Board, hand: [Size]) {
  claim (board.price(hand) is not none) == every one in hand {
    every other in hand {
      if one < board.deck.size and other < board.deck.size {
        board.pieces[one] is not none and board.pieces[one] == board.pieces[other]
      }
    }
  }

  cheapest.price_is_paid(board.map.trails, sites_on(board.deck, hand))
  prove every i, card in board.deck { board.pieces[i] is none or card.sites.has(card.sites[0]) }
}
