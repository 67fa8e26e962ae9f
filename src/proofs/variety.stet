// Why marking the used cards, and going down a whole ranking once, fills the table.
part of variety

spec fn hold(hands: [List<Size>], lines: [Payout], card: Int) -> Bool {
  any line in lines {
    any held in cards_of(hands, line.number) { held == card }
  }
}

spec fn marks_cards(is_used: [Bool], hands: [List<Size>], above: [Payout], list: [Payout]) -> Bool {
  every card, is_marked in is_used {
    is_marked == (hold(hands, above, card) or hold(hands, list, card))
  }
}

// Those of the ranking that share no card with a line above, or with one that was taken earlier.
spec fn sifted(hands: [List<Size>], above: [Payout], ranking: [Payout]) -> [Payout] {
  last = ranking.last() else return []
  earlier = sifted(hands, above, ranking[..ranking.size - 1])
  is_passed_over = any card in cards_of(hands, last.number) {
    hold(hands, above, card) or hold(hands, earlier, card)
  }

  if is_passed_over { earlier } else { earlier + [last] }
}

proof fn fills_its_side(game: Game, size: Size, side: Side, above: [Payout], ranking: [Payout]) {
  spec hands = all_hands(0, game.cards.size, size)

  require are_worst(ranking, game, size, side, Int.max_value()), ranking.size < Int.max_value()
  require have_no_card_twice(hands, above)

  claim fill_a_side(sifted(hands, above, ranking), above, game, size, side)
  claim have_no_card_twice(hands, above + sifted(hands, above, ranking))

  keeps_cards_apart(hands, above, ranking)
  keeps_the_order(hands, above, ranking, side)
  prove every payout in ranking {
    is_listed_or_passed_over(
      hands,
      sifted(hands, above, ranking),
      above,
      side,
      payout.gap(side),
      payout.number,
    )
  } by {
    misses_none(hands, above, ranking, side, payout)
  }
}

proof fn keeps_cards_apart(hands: [List<Size>], above: [Payout], ranking: [Payout]) {
  require have_no_card_twice(hands, above)

  claim have_no_card_twice(hands, above + sifted(hands, above, ranking))

  if ranking.size > 0 { keeps_cards_apart(hands, above, ranking[..ranking.size - 1]) }
}

proof fn keeps_the_order(hands: [List<Size>], above: [Payout], ranking: [Payout], side: Side) {
  require are_in_order(ranking, side)

  claim are_in_order(sifted(hands, above, ranking), side)
  claim every line in sifted(hands, above, ranking) { ranking.has(line) }

  if ranking.size > 0 {
    keeps_the_order(hands, above, ranking[..ranking.size - 1], side)
  }
}

proof fn misses_none(
  hands: [List<Size>],
  above: [Payout],
  ranking: [Payout],
  side: Side,
  payout: Payout,
) {
  require are_in_order(ranking, side), ranking.has(payout)

  claim is_listed_or_passed_over(
    hands,
    sifted(hands, above, ranking),
    above,
    side,
    payout.gap(side),
    payout.number,
  )

  earlier = ranking[..ranking.size - 1]
  if earlier.has(payout) {
    misses_none(hands, above, earlier, side, payout)
  } else {
    keeps_the_order(hands, above, earlier, side)
  }
}

// So every `--top` cuts the same two lists, and only shortens them.
pub proof fn there_is_one_table(game: Game, size: Size, one: Lines, other: Lines) {
  require one.fill_the_table(game, size), other.fill_the_table(game, size)

  claim one == other

  agree_up_to(
    game,
    size,
    :over,
    [],
    one.overpaid,
    other.overpaid,
    max(one.overpaid.size, other.overpaid.size),
  )
  agree_up_to(
    game,
    size,
    :under,
    [],
    one.underpaid,
    other.underpaid,
    max(one.underpaid.size, other.underpaid.size),
  )
}

spec fn are_apart(hands: [List<Size>], above: [Payout], list: [Payout]) -> Bool {
  have_no_card_twice(hands, list) and every line in list {
    every earlier in above { not share_a_card(hands, earlier.number, line.number) }
  }
}

proof fn agree_up_to(
  game: Game,
  size: Size,
  side: Side,
  above: [Payout],
  one: [Payout],
  other: [Payout],
  end: Int,
) {
  spec hands = all_hands(0, game.cards.size, size)

  require fill_a_side(one, above, game, size, side), are_apart(hands, above, one)
  require fill_a_side(other, above, game, size, side), are_apart(hands, above, other)
  require 0 <= end <= max(one.size, other.size)
  decreases end

  claim end <= one.size and end <= other.size and every i in 0..end { one[i] == other[i] }

  if end > 0 {
    at = end - 1
    agree_up_to(game, size, side, above, one, other, at)
    if at < one.size { comes_no_later(game, size, side, above, one, other, at) }
    if at < other.size { comes_no_later(game, size, side, above, other, one, at) }
  }
}

// Where two lists first could differ, the other has this one's hand or a worse one.
proof fn comes_no_later(
  game: Game,
  size: Size,
  side: Side,
  above: [Payout],
  one: [Payout],
  other: [Payout],
  at: Int,
) {
  spec hands = all_hands(0, game.cards.size, size)

  require fill_a_side(one, above, game, size, side), are_apart(hands, above, one)
  require fill_a_side(other, above, game, size, side)
  require 0 <= at < one.size, at <= other.size, every i in 0..at { one[i] == other[i] }

  claim at < other.size
    and (other[at] == one[at] or other[at].outranks(one[at].gap(side), one[at].number, side))

  prove is_listed_or_passed_over(hands, other, above, side, one[at].gap(side), one[at].number)
}
