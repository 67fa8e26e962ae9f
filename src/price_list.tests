import random
import ./model

fn listed(game: Game, size: Size, page_size: Size) -> List<(Hand, Int?)> {
  var list = PriceList.new(game, size, page_size), found = List<(Hand, Int?)>()
  while not list.is_done {
    expect list.number == found.size
    cost = list.cost()
    found.push((copy list.hand, cost))
    list.advance()
  }

  found
}

test "every hand comes in order, with the model's cost" (seed: u64) {
  var rng = random.new(seed)
  game = model.draw_game(edit rng)
  size = 1 + rng.below(model.deck_size)
  expect listed(game, size, 512) == model.all_hands(model.deck_size, size).map(hand => {
    (copy hand, model.hand_cost(game.cards, game.trails.segments, hand))
  })
}

// With the smallest pages, the hands take more than one batch.
test "on a board, the batches hold the plain table's costs" (seed: u64) {
  set_time_limit(120s)
  var rng = random.new(seed)
  game = model.draw_board_game(edit rng)
  size = 1 + rng.below(3)
  var pricer = Pricer.new(game.trails)
  expect listed(game, size, 1 + rng.below(3))
    == model.all_hands(game.cards.size, size)
      .map(hand => { (copy hand, pricer.hand_cost(game.cards, hand)) })
}
