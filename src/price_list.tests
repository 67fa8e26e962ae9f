import random
import ./model

fn listed(game: Game, size: Size, page_size: Size? = none) -> List<(Hand, Int?)> {
  var list = PriceList.new(game, size), found = List<(Hand, Int?)>()
  if page_size is some(small) and edit list.source is :pruned(batches) {
    batches.prices.page_size = small
  }

  while not list.is_done {
    expect list.number == found.size
    cost = list.cost()
    found.push((copy list.hand, cost))
    list.advance()
  }

  found
}

test "every hand comes in order, with the model's cost" (seed: u64) {
  var rng = random.new(seed)
  game = model.draw_game(edit rng)
  size = 1 + rng.below(model.deck_size)
  expect listed(game, size) == model.all_hands(model.deck_size, size).map(hand => {
    (copy hand, model.hand_cost(game.cards, game.trails.segments, hand))
  })
}

// With the smallest pages, the hands take more than one batch.
test "on a board, the batches hold the plain table's costs" (seed: u64) {
  set_time_limit(120s)
  var rng = random.new(seed)
  game = model.draw_board_game(edit rng, card_count: 13)
  size = 1 + rng.below(3)
  var pricer = Pricer.new(game.trails)
  expect listed(game, size, 1 + rng.below(3))
    == model.all_hands(game.cards.size, size)
      .map(hand => { (copy hand, pricer.hand_cost(game.cards, hand)) })
}

fn shared_bits(pricer: Pricer) -> Size {
  match pricer {
    :bits8(costs) => costs.shared_bits
    :bits16(costs) => costs.shared_bits
    :bits32(costs) => costs.shared_bits
    :bits64(costs) => costs.shared_bits
  }
}

// These decks have billions of hands. A table without room would fill the same rows over and over.
test "one table that's chosen for a whole deck has room for all of its sites" (seed: u64) {
  set_time_limit(120s)
  var rng = random.new(seed)
  places = 24 + rng.below(120)
  cost_limit = [2, 7, 90][rng.below(3)]
  trails = model.draw_board(edit rng, places, cost_limit)
  site_count = 15 + rng.below(10)
  game = model.game_of(trails, model.draw_cards(edit rng, 80, site_count, 2))
  expect PriceList.new(game, 8).source is :plain(pricer)
    and shared_bits(pricer) >= game.site_count()
}
