// Chooses the lines of `payouts --distinct`, so that each one is about cards that no other has.
import ./deal { HandFinder }
import ./game { Game }
import ./payouts { Payout, Payouts, Side, are_worst, gap_of }
import ./theory/dictionary { all_hands }

part proofs/variety

pub data Lines { overpaid: List<Payout>, underpaid: List<Payout> }

pub spec fn Lines.fill_the_table(self, game: Game, size: Size) -> Bool {
  have_no_card_twice(all_hands(0, game.cards.size, size), @overpaid)
    and have_no_card_twice(all_hands(0, game.cards.size, size), @underpaid)
    and fill_a_side(@overpaid, [], game, size, :over)
    and fill_a_side(@underpaid, [], game, size, :under)
}

spec fn cards_of(hands: [List<Size>], number: Int) -> [Size] { hands.get(number) else [] }

spec fn share_a_card(hands: [List<Size>], one: Int, other: Int) -> Bool {
  any card in cards_of(hands, one) { cards_of(hands, other).has(card) }
}

spec fn have_no_card_twice(hands: [List<Size>], lines: [Payout]) -> Bool {
  every j, line in lines {
    every i in 0..j { not share_a_card(hands, lines[i].number, line.number) }
  }
}

// The list is in order, and leaves out a hand on its side only if that shares a card with a line
// that would come before it. `above` has the lines that come before the whole list.
spec fn fill_a_side(list: [Payout], above: [Payout], game: Game, size: Size, side: Side) -> Bool {
  hands = all_hands(0, game.cards.size, size)
  (every line in list { line.is_true(game, size, side) })
    and are_in_order(list, side)
    and every number, hand in hands {
      gap = gap_of(game, hand, side)
      gap <= 0 or is_listed_or_passed_over(hands, list, above, side, gap, number)
    }
}

spec fn are_in_order(list: [Payout], side: Side) -> Bool {
  every j, line in list {
    every i in 0..j { list[i].outranks(line.gap(side), line.number, side) }
  }
}

spec fn is_listed_or_passed_over(
  hands: [List<Size>],
  list: [Payout],
  above: [Payout],
  side: Side,
  gap: Int,
  number: Int,
) -> Bool {
  (any line in list { line.number == number })
    or (any line in above { share_a_card(hands, line.number, number) })
    or any line in list {
      line.outranks(gap, number, side) and share_a_card(hands, line.number, number)
    }
}

// `all` has to list every hand that's overpaid or underpaid, since any may be needed.
//
// `--top` cuts the lists afterward. If it stopped the overpaid ones early, that would leave more
// cards for the underpaid ones, and so change that list and not just shorten it.
pub fn choose(game: Game, size: Size, all: Payouts) -> Lines {
  proved require are_worst(all.overpaid.kept, game, size, :over, Int.max_value())
  proved require are_worst(all.underpaid.kept, game, size, :under, Int.max_value())
  claim result.fill_the_table(game, size)

  // The worst hand on each side is never hidden.
  claim result.overpaid.first() == all.overpaid.kept.first()
  claim result.underpaid.first() == all.underpaid.kept.first()

  finder = HandFinder.new(game.cards.size, size) else panic("the hands have all been counted")
  var is_used = List.filled(game.cards.size, false)
  overpaid = take_unused(finder, all.overpaid.kept, edit is_used, proof_only([]))
  underpaid = take_unused(finder, all.underpaid.kept, edit is_used, proof_only(overpaid))
  proof {
    fills_its_side(game, size, :over, [], all.overpaid.kept)
    fills_its_side(game, size, :under, overpaid, all.underpaid.kept)
  }

  Lines { overpaid, underpaid }
}

// Takes each hand in turn that has no used card, and uses up its cards.
fn take_unused(
  finder: HandFinder,
  ranking: [Payout],
  edit is_used: [Bool],
  above: ProofOnly<List<Payout>>,
) -> List<Payout> {
  spec hands = all_hands(0, finder.deal.deck_size, finder.size)

  proved require is_used.size == finder.deal.deck_size, marks_cards(is_used, hands, above, [])
  claim result == sifted(hands, above, ranking) and marks_cards(is_used, hands, above, result)

  var taken = List<Payout>()
  for payout in ranking {
    invariant marks_cards(is_used, hands, above, taken)

    hand = finder.find(payout.number)
    if hand.any(card => is_used[card]) { continue }

    use_up(hand, edit is_used)
    taken.push(payout)
  }

  taken
}

fn use_up(hand: [Size], edit is_used: [Bool]) {
  claim every card, is_marked in is_used { is_marked == ((old is_used)[card] or hand.has(card)) }

  for card in hand { is_used[card] = true }
}
