import random
import ./model

// This prices every hand with and without the segment.
fn model_loss(game: Game, size: Size, segment: Segment) -> Loss {
  others = game.trails.segments.filter(other => other != segment)
  var impossible = 0, extras = List<Int>()
  for hand in model.all_hands(game.cards.size, size) {
    before = model.hand_cost(game.cards, game.trails.segments, hand) else continue
    match model.hand_cost(game.cards, others, hand) {
      none => impossible += 1
      some(after) => if after != before { extras.push(after - before) }
    }
  }

  Loss {
    segment,
    impossible,
    dearer: extras.size,
    total_extra: extras.sum(),
    worst_extra: extras.max() else 0,
  }
}

test "the losses are the model's, whatever the batch size" (seed: u64) {
  set_time_limit(120s)
  var rng = random.new(seed)
  var game = model.draw_game(edit rng)

  // With one segment blocked already, ids differ from positions.
  game.trails.segments.remove(rng.below(game.trails.segments.size))
  size = 1 + rng.below(model.deck_size)
  expected = game.trails.segments
    .map(segment => model_loss(game, size, segment))
    .filter(loss => loss != Loss { segment: loss.segment })
    .sorted_by(loss => (-loss.impossible, -loss.total_extra, loss.segment.id))
  expect ranked(game, size, :usual, batch_size: 1 + rng.below(7)) == expected
  expect worst(game, size, 100, batch_size: 1 + rng.below(7)) == expected
}

test "on a board, the worst losses are the first of the plain ranking" (seed: u64) {
  set_time_limit(120s)
  var rng = random.new(seed)
  game = model.draw_board_game(edit rng, card_count: 7)
  size = 1 + rng.below(3)
  expected = ranked(game, size, :usual)
  top = 1 + rng.below(6)
  expect worst(game, size, top) == expected.first_items(top)
  expect worst(game, size, 100, batch_size: 12 + rng.below(30)) == expected

  // One batch's worst losses needn't be the worst in all.
  expect worst(game, size, top, batch_size: 12 + rng.below(30)) == expected.first_items(top)
}
