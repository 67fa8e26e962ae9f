// Why marking the used cards, and going down a whole ranking once, fills the table.
part of variety

spec fn hold(hands: [List<Size>], lines: [Payout], card: Int) -> Bool {
  any line in lines {
    any held in cards_of(hands, line.number) { held == card }
  }
}

spec fn marks_cards(is_used: [Bool], hands: [List<Size>], above: [Payout], list: [Payout]) -> Bool {
  every card, is_marked in is_used {
    is_marked == (hold(hands, above, card) or hold(hands, list, card))
  }
}

proof fn marks_one_more(hands: [List<Size>], lines: [Payout], line: Payout) {
  claim every card: Size {
    hold(hands, lines + [line], card)
      == (hold(hands, lines, card) or cards_of(hands, line.number).has(card))
  }
}

// Those of the ranking that share no card with a line above, or with one that was taken earlier.
spec fn sifted(hands: [List<Size>], above: [Payout], ranking: [Payout]) -> [Payout] {
  last = ranking.last() else return []
  earlier = sifted(hands, above, ranking[..ranking.size - 1])
  is_passed_over = any card in cards_of(hands, last.number) {
    hold(hands, above, card) or hold(hands, earlier, card)
  }

  if is_passed_over { earlier } else { earlier + [last] }
}

proof fn fills_its_side(game: Game, size: Size, side: Side, above: [Payout], ranking: [Payout]) {
  spec hands = all_hands(0, game.cards.size, size)

  require are_worst(ranking, game, size, side, Int.max_value()), ranking.size < Int.max_value()
  require have_no_card_twice(hands, above)

  claim fill_a_side(sifted(hands, above, ranking), above, game, size, side)
  claim have_no_card_twice(hands, above + sifted(hands, above, ranking))

  keeps_cards_apart(hands, above, ranking)
  keeps_the_order(hands, above, ranking, side)
  prove every payout in ranking {
    is_listed_or_passed_over(
      hands,
      sifted(hands, above, ranking),
      above,
      side,
      payout.gap(side),
      payout.number,
    )
  } by {
    misses_none(hands, above, ranking, side, payout)
  }
}

proof fn keeps_cards_apart(hands: [List<Size>], above: [Payout], ranking: [Payout]) {
  require have_no_card_twice(hands, above)

  claim have_no_card_twice(hands, above + sifted(hands, above, ranking))

  if ranking.size > 0 { keeps_cards_apart(hands, above, ranking[..ranking.size - 1]) }
}

proof fn keeps_the_order(hands: [List<Size>], above: [Payout], ranking: [Payout], side: Side) {
  require are_in_order(ranking, side)

  claim are_in_order(sifted(hands, above, ranking), side)
  claim every line in sifted(hands, above, ranking) { ranking.has(line) }

  if ranking.size > 0 {
    keeps_the_order(hands, above, ranking[..ranking.size - 1], side)
  }
}

proof fn misses_none(
  hands: [List<Size>],
  above: [Payout],
  ranking: [Payout],
  side: Side,
  payout: Payout,
) {
  require are_in_order(ranking, side), ranking.has(payout)

  claim is_listed_or_passed_over(
    hands,
    sifted(hands, above, ranking),
    above,
    side,
    payout.gap(side),
    payout.number,
  )

  earlier = ranking[..ranking.size - 1]
  if earlier.has(payout) {
    misses_none(hands, above, earlier, side, payout)
  } else {
    keeps_the_order(hands, above, earlier, side)
  }
}
