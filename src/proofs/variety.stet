// Why marking the used cards, and going down a whole ranking once, fills a list.
part of variety

spec fn hold(hands: [List<Size>], lines: [Payout], card: Int) -> Bool {
  any line in lines {
    any held in cards_of(hands, line.number) { held == card }
  }
}

spec fn marks_cards(is_used: [Bool], hands: [List<Size>], list: [Payout]) -> Bool {
  every card, is_marked in is_used { is_marked == hold(hands, list, card) }
}

// Those of the ranking that share no card with one that was taken earlier.
spec fn sifted(hands: [List<Size>], ranking: [Payout]) -> [Payout] {
  claim result.first() == ranking.first()

  last = ranking.last() else return []
  earlier = sifted(hands, ranking[..ranking.size - 1])
  is_passed_over = any card in cards_of(hands, last.number) { hold(hands, earlier, card) }

  if is_passed_over { earlier } else { earlier + [last] }
}

proof fn fills_its_side(game: Game, size: Size, side: Side, ranking: [Payout]) {
  spec hands = all_hands(0, game.cards.size, size)

  require are_all(ranking, game, size, side), ranking.size < Int.max_value()

  claim are_distinct(sifted(hands, ranking), game, size, side)

  keeps_cards_apart(hands, ranking)
  keeps_the_order(hands, ranking, side)
  prove every payout in ranking {
    is_listed_or_passed_over(hands, sifted(hands, ranking), side, payout.gap(side), payout.number)
  } by {
    misses_none(hands, ranking, side, payout)
  }
}

proof fn keeps_cards_apart(hands: [List<Size>], ranking: [Payout]) {
  claim have_no_card_twice(hands, sifted(hands, ranking))

  if ranking.size > 0 { keeps_cards_apart(hands, ranking[..ranking.size - 1]) }
}

proof fn keeps_the_order(hands: [List<Size>], ranking: [Payout], side: Side) {
  require are_in_order(ranking, side)

  claim are_in_order(sifted(hands, ranking), side)
  claim every line in sifted(hands, ranking) { ranking.has(line) }

  if ranking.size > 0 { keeps_the_order(hands, ranking[..ranking.size - 1], side) }
}

proof fn misses_none(hands: [List<Size>], ranking: [Payout], side: Side, payout: Payout) {
  require are_in_order(ranking, side), ranking.has(payout)

  claim is_listed_or_passed_over(
    hands,
    sifted(hands, ranking),
    side,
    payout.gap(side),
    payout.number,
  )

  earlier = ranking[..ranking.size - 1]
  if earlier.has(payout) {
    misses_none(hands, earlier, side, payout)
  } else {
    keeps_the_order(hands, earlier, side)
  }
}

// So every `--top` cuts the same list, and only shortens it.
pub proof fn there_is_one_list(game: Game, size: Size, side: Side, one: [Payout], other: [Payout]) {
  require are_distinct(one, game, size, side), are_distinct(other, game, size, side)

  claim one == other

  agree_up_to(game, size, side, one, other, max(one.size, other.size))
}

proof fn agree_up_to(game: Game, size: Size, side: Side, one: [Payout], other: [Payout], end: Int) {
  require are_distinct(one, game, size, side), are_distinct(other, game, size, side)
  require 0 <= end <= max(one.size, other.size)
  decreases end

  claim end <= one.size and end <= other.size and every i in 0..end { one[i] == other[i] }

  if end > 0 {
    at = end - 1
    agree_up_to(game, size, side, one, other, at)
    if at < one.size { comes_no_later(game, size, side, one, other, at) }
    if at < other.size { comes_no_later(game, size, side, other, one, at) }
  }
}

// Where two lists first could differ, the other has this one's hand or a worse one.
proof fn comes_no_later(
  game: Game,
  size: Size,
  side: Side,
  one: [Payout],
  other: [Payout],
  at: Int,
) {
  spec hands = all_hands(0, game.cards.size, size)

  require are_distinct(one, game, size, side), are_distinct(other, game, size, side)
  require 0 <= at < one.size, at <= other.size, every i in 0..at { one[i] == other[i] }

  claim at < other.size
    and (other[at] == one[at] or other[at].outranks(one[at].gap(side), one[at].number, side))

  prove is_listed_or_passed_over(hands, other, side, one[at].gap(side), one[at].number)
}
