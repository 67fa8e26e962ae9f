import random
import ./model
import ./payouts

// Takes each hand that shares no card with an earlier line of its own list.
fn plain_list(hands: [List<Size>], ranking: [Payout]) -> List<Payout> {
  var listed = List<Payout>()
  for payout in ranking {
    if not listed.any(line => share(hands, line, payout)) { listed.push(payout) }
  }

  listed
}

fn share(hands: [List<Size>], one: Payout, other: Payout) -> Bool {
  hands[one.number].any(card => hands[other.number].has(card))
}

// Half the games have hands of two, which leave room for several lines on each side.
fn draw_case(seed: u64) -> (Game, Size) {
  var rng = random.new(seed)
  var game = model.draw_game(edit rng)
  game.cards.append(model.draw_game(edit rng).cards)
  model.draw_rewards(edit rng, edit game.cards)
  (game, if rng.below(2) == 0 { 2 } else { 1 + rng.below(game.cards.size) })
}

test "each list starts with its worst hand, and uses up its own cards" (seed: u64) {
  (game, size) = draw_case(seed)
  hands = model.all_hands(game.cards.size, size)
  all = payouts.find_all(game, size)
  for (side, ranking) in [(Side.over, all.overpaid.kept), (Side.under, all.underpaid.kept)] {
    lines = choose(game, size, ranking, proof_only(side))
    expect lines.first() == ranking.first()
    expect lines == plain_list(hands, ranking)
  }
}
