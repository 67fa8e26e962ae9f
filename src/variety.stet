// Chooses the lines of one list of `payouts --distinct`, so that no two of them share a card.
import ./deal { HandFinder }
import ./game { Game }
import ./payouts { Payout, Side, are_all, gap_of }
import ./theory/dictionary { all_hands }

part proofs/variety

spec fn cards_of(hands: [List<Size>], number: Int) -> [Size] { hands.get(number) else [] }

spec fn share_a_card(hands: [List<Size>], one: Int, other: Int) -> Bool {
  any card in cards_of(hands, one) { cards_of(hands, other).has(card) }
}

spec fn have_no_card_twice(hands: [List<Size>], lines: [Payout]) -> Bool {
  every j, line in lines {
    every i in 0..j { not share_a_card(hands, lines[i].number, line.number) }
  }
}

// The list is in order, has no card twice, and leaves out a hand on its side only if that shares a
// card with one of its lines that would come first.
pub spec fn are_distinct(list: [Payout], game: Game, size: Size, side: Side) -> Bool {
  hands = all_hands(0, game.cards.size, size)
  (every line in list { line.is_true(game, size, side) })
    and are_in_order(list, side)
    and have_no_card_twice(hands, list)
    and every number, hand in hands {
      gap = gap_of(game, hand, side)
      gap <= 0 or is_listed_or_passed_over(hands, list, side, gap, number)
    }
}

spec fn are_in_order(list: [Payout], side: Side) -> Bool {
  every j, line in list {
    every i in 0..j { list[i].outranks(line.gap(side), line.number, side) }
  }
}

spec fn is_listed_or_passed_over(
  hands: [List<Size>],
  list: [Payout],
  side: Side,
  gap: Int,
  number: Int,
) -> Bool {
  (any line in list { line.number == number }) or any line in list {
    line.outranks(gap, number, side) and share_a_card(hands, line.number, number)
  }
}

// `ranking` has to list every hand on the side, since any may be needed.
pub fn choose(game: Game, size: Size, ranking: [Payout], side: ProofOnly<Side>) -> List<Payout> {
  proved require are_all(ranking, game, size, side)
  claim are_distinct(result, game, size, side)

  // The worst hand is never hidden.
  claim result.first() == ranking.first()

  finder = HandFinder.new(game.cards.size, size) else panic("the hands have all been counted")
  proof fills_its_side(game, size, side, ranking)
  take_unused(finder, ranking)
}

// Takes each hand in turn that has no used card, and uses up its cards.
fn take_unused(finder: HandFinder, ranking: [Payout]) -> List<Payout> {
  spec hands = all_hands(0, finder.deal.deck_size, finder.size)

  claim result == sifted(hands, ranking)

  var taken = List<Payout>(), is_used = List.filled(finder.deal.deck_size, false)
  for payout in ranking {
    invariant is_used.size == finder.deal.deck_size and marks_cards(is_used, hands, taken)

    hand = finder.find(payout.number)
    if hand.any(card => is_used[card]) { continue }

    use_up(hand, edit is_used)
    taken.push(payout)
  }

  taken
}

fn use_up(hand: [Size], edit is_used: [Bool]) {
  claim every card, is_marked in is_used { is_marked == ((old is_used)[card] or hand.has(card)) }

  for card in hand { is_used[card] = true }
}
