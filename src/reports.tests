import random
import ./model

test "the list of hands is the model's" (seed: u64) {
  var rng = random.new(seed)
  game = model.draw_game(edit rng)
  size = 1 + rng.below(model.deck_size)
  var expected = "      cost  cards\n"
  for held in model.all_hands(model.deck_size, size) {
    cost = model.hand_cost(game.cards, game.trails.segments, held)
    price = if cost is some(number) { "{number}" } else { "impossible" }
    expected.add("{price.pad_start(10)}  {held.map(card => "C{card}").join(", ")}\n")
  }

  var printed = List<u8>()
  all_hands(game, size, line => printed.extend(line))
  expect printed.utf8_lossy() == expected
}

test "on a board, the pages hold the plain table's lines" (seed: u64) {
  set_time_limit(120s)
  var rng = random.new(seed)
  game = model.draw_board_game(edit rng)
  size = 1 + rng.below(3)
  var expected = copy "      cost  cards\n".bytes, printed = List<u8>()
  plain_hand_lines(game, size, line => expected.extend(line))
  all_hands(game, size, page => printed.extend(page), page_size: 1 + rng.below(20))
  expect printed.utf8_lossy() == expected.utf8_lossy()
}

expect padded(0).utf8_lossy() == "         0" and padded(65_533).utf8_lossy() == "     65533"
