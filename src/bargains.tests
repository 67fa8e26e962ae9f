import random
import ./forecast
import ./method { Method }
import ./model

test "the best bargains are the model's" (seed: u64) {
  var rng = random.new(seed)
  game = model.draw_game(edit rng)
  size = 1 + rng.below(model.deck_size)
  alone = game.cards.map(card => model.cheapest(game.trails.segments, card.sites))
  var ranked = List<(Int, Int, Hand)>()
  for hand in model.all_hands(model.deck_size, size) {
    together = model.hand_cost(game.cards, game.trails.segments, hand) else continue
    apart = hand.filter_map(card => alone[card]).sum()
    if together < apart { ranked.push((together - apart, together, hand)) }
  }

  ranked.sort()
  for top in [1, 2, 10] {
    found = best(game, size, top).map(one => (one.together - one.apart, one.together, one.hand))
    expect found == ranked.first_items(top)
    expect best_of_all(game, size, top, :usual) == best(game, size, top)
  }
}

test "on a board, the quick ways find what the plain one does" (seed: u64) {
  set_time_limit(120s)
  var rng = random.new(seed)
  game = model.draw_board_game(edit rng, card_count: 13)
  size = 1 + rng.below(3)
  top = 1 + rng.below(5)
  expected = best_of_all(game, size, top, :usual)
  expect best_by_search(game, size, top) == expected
  var chosen = Method.choose(game, size)
  if edit chosen is :pruned(prices) {
    prices.page_size = 1 + rng.below(20)
    expect best_of_pages(prices, top) == expected
  }
}

test "on a star, the search finds the same with one table for every hand" {
  set_time_limit(120s)
  var rng = random.new(1)
  trails = model.star_costing(List.filled_by(12, spoke => u32(2 + spoke % 2)))
  cards = model.draw_cards(edit rng, 10, 12, 5)
  game = model.game_of(trails, cards)
  expect forecast.search_favors_one_table(Board.new(trails, cards), 5)
  expect best_by_search(game, 5, 7) == best_of_all(game, 5, 7, :usual)
}
