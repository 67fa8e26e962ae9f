import random
import ./game { Card }
import ./model
import ./trails { Segment }

fn one_segment(place_count: Size, cost: u32) -> Trails {
  Trails { place_count, segments: [Segment { id: 0, from: 0, to: 1, cost }] }
}

test "the pruned table takes up to 256 places and 16-bit costs" {
  expect can_prune(one_segment(256, 65_533), 1)
  expect not can_prune(one_segment(257, 1), 1)
  expect not can_prune(one_segment(2, 65_534), 1)
}

// A hand that's too large is refused first, and one that's merely large gets its own plain table.
test "long cards don't cost all of a deck's hands the pruned table" (seed: u64) {
  var rng = random.new(seed)
  cards = List.filled_by(8, _ => {
    count = 2 + rng.below(12)
    Card { name: "", sites: model.draw_places(edit rng, 60, count) }
  })

  (game, size) = (model.game_of(one_segment(60, 1), cards), 1 + rng.below(8))
  expect Method.choose(game, size) is :pruned(_)
  expect BargainMethod.choose(game, size, top: 10) is :search
}

fn game_with(place_count: Size, card_count: Size) -> Game {
  cards = List.filled_by(card_count, i => {
    Card { name: "", sites: [i % place_count, (i + 1) % place_count] }
  })

  model.game_of(model.chain(place_count), cards)
}

test "a deck with few sites and many hands is left to the plain table" {
  expect Method.choose(game_with(6, 12), 3) is :plain(:whole_deck(6))
  :pruned(prices) = Method.choose(game_with(12, 12), 2) else panic("it has many sites")
  expect prices.costs(0, 3) == [2, 3, 4] and prices.costs(65, 66) == [11]
}

// The deck is the same on both maps. Only on the star do its hands crowd the pruned table.
test "so is a deck with few sites whose hands would each need a plain table anyway" {
  set_time_limit(120s)
  var rng = random.new(1)
  cards = model.draw_cards(edit rng, 10, 14, 5)
  expect Method.choose(model.game_of(model.chain(15), cards), 5) is :pruned(_)
  expect Method.choose(model.game_of(model.star(14), cards), 5) is :plain(:whole_deck(14))
}
