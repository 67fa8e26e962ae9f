import random
import ./model

test "the list of hands is the model's" (seed: u64) {
  var rng = random.new(seed)
  game = model.draw_game(edit rng)
  size = 1 + rng.below(model.deck_size)
  var expected = "      cost  cards\n"
  for held in model.all_hands(model.deck_size, size) {
    cost = model.hand_cost(game.cards, game.trails.segments, held)
    price = if cost is some(number) { "{number}" } else { "impossible" }
    expected.add("{price.pad_start(10)}  {held.map(card => "C{card}").join(", ")}\n")
  }

  var printed = List<u8>()
  all_hands(game, size, line => printed.extend(line))
  expect printed.utf8_lossy() == expected
}
