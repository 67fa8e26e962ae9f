// Why a card adds at most its own cost to a hand's saving.
part of bargains

proof fn cards_save_at_most_their_cost(
  board: Board,
  partial: Partial,
  offers: [Offer],
  picks: [Size],
) {
  require are_offers(board, offers),
    partial.is_true(board),
    is_hand(0, offers.size, picks.size, picks)

  claim picks.size <= offers.size
    and saves_less(
      board,
      finished(partial, offers, picks),
      partial.apart + offers[..picks.size].sum(offer => offer.alone) - partial.together + 1,
    )

  hand = finished(partial, offers, picks)
  hands.more_cards_cost_no_less(board.map.trails, board.deck, partial.hand, hand)
  first_offers_are_dearest(board, offers, picks)
}

proof fn first_offers_are_dearest(board: Board, offers: [Offer], picks: [Size]) {
  require are_offers(board, offers), is_hand(0, offers.size, picks.size, picks)

  claim picks.size <= offers.size and (picks.is_empty() or picks[picks.size - 1] >= picks.size - 1)
  claim price_apart(board.map.trails, board.deck, picks.map(at => offers.get(at)?.card else 0))
    <= offers[..picks.size].sum(offer => offer.alone)

  if picks.size > 0 {
    first_offers_are_dearest(board, offers, picks[..picks.size - 1])
  }
}
