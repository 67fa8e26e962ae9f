import random
import ./model
import ./payouts

// Fills the table from the top as the ticket says, where only a listed hand uses up its cards.
fn plain_table(hands: [List<Size>], all: Payouts, top: Int) -> List<Payout> {
  var listed = List<Payout>()
  for ranking in [all.overpaid.kept, all.underpaid.kept] {
    var count = 0
    for payout in ranking {
      if count < top and not listed.any(line => share(hands, line, payout)) {
        listed.push(payout)
        count += 1
      }
    }
  }

  listed
}

fn share(hands: [List<Size>], one: Payout, other: Payout) -> Bool {
  hands[one.number].any(card => hands[other.number].has(card))
}

// Half the games have hands of two, which leave room for several lines on each side.
fn draw_case(seed: u64) -> (Game, Size) {
  var rng = random.new(seed)
  var game = model.draw_game(edit rng)
  game.cards.append(model.draw_game(edit rng).cards)
  model.draw_rewards(edit rng, edit game.cards)
  (game, if rng.below(2) == 0 { 2 } else { 1 + rng.below(game.cards.size) })
}

test "the lines are those of the ticket's table, when it has room for all" (seed: u64) {
  (game, size) = draw_case(seed)
  all = payouts.find(game, size, Int.max_value())
  expected = plain_table(model.all_hands(game.cards.size, size), all, Int.max_value())
  lines = choose(game, size, all)
  expect lines.overpaid == expected.filter(line => line.reward > line.cost)
  expect lines.underpaid == expected.filter(line => line.reward < line.cost)
}

test "cut lists differ from the ticket's table only where that would break rule 13" (seed: u64) {
  (game, size) = draw_case(seed)
  hands = model.all_hands(game.cards.size, size)
  all = payouts.find(game, size, Int.max_value())
  lines = choose(game, size, all)
  whole = plain_table(hands, all, Int.max_value())
  for top in 1..=3 {
    expected = plain_table(hands, all, top)
    expect lines.overpaid.first_items(top) + lines.underpaid.first_items(top) == expected
      or expected.any(line => not whole.has(line))
  }
}
