// Chooses the lines of `payouts --distinct`, so that each one is about cards that no other has.
import ./deal { HandFinder }
import ./game { Game }
import ./payouts { Payout, Payouts }

pub data Lines { overpaid: List<Payout>, underpaid: List<Payout> }

// `all` has to list every hand that's overpaid or underpaid, since any may be needed.
//
// `--top` cuts the lists afterward. If it stopped the overpaid ones early, that would leave more
// cards for the underpaid ones, and so change that list and not just shorten it.
pub fn choose(game: Game, size: Size, all: Payouts) -> Lines {
  finder = HandFinder.new(game.cards.size, size) else panic("the hands have all been counted")
  var is_used = List.filled(game.cards.size, false)
  overpaid = take_unused(finder, all.overpaid.kept, edit is_used)
  underpaid = take_unused(finder, all.underpaid.kept, edit is_used)
  Lines { overpaid, underpaid }
}

// Takes each hand in turn that has no used card, and uses up its cards.
fn take_unused(finder: HandFinder, ranking: [Payout], edit is_used: [Bool]) -> List<Payout> {
  var taken = List<Payout>()
  for payout in ranking {
    hand = finder.find(payout.number)
    if hand.any(card => is_used[card]) { continue }

    for card in hand { is_used[card] = true }
    taken.push(payout)
  }

  taken
}
