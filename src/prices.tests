import random
import ./game { Card }
import ./model
import ./trails { Segment, Trails }

fn game_with(place_count: Size, card_count: Size) -> Game {
  segments = List.filled_by(place_count - 1, id => Segment { id, from: id, to: id + 1, cost: 1 })
  cards = List.filled_by(card_count, i => {
    Card { name: "", sites: [i % place_count, (i + 1) % place_count] }
  })

  Game { place_names: [], segment_names: [], trails: Trails { place_count, segments }, cards }
}

test "a deck with few sites and many hands is left to the plain table" {
  expect Method.choose(game_with(6, 12), 3) is :plain(6)
  :pruned(prices) = Method.choose(game_with(12, 12), 2) else panic("it has many sites")
  expect prices.costs(0, 3) == [2, 3, 4] and prices.costs(65, 66) == [11]
}

// The deck is the same on both maps. Only on the star do its hands crowd the pruned table.
test "so is a deck with few sites whose hands would each need a plain table anyway" {
  set_time_limit(120s)
  var rng = random.new(1), game = game_with(15, 0)
  game.cards = List.filled_by(10, _ => Card { name: "", sites: model.draw_places(edit rng, 14, 5) })
  expect Method.choose(game, 5) is :pruned(_)

  game.trails.segments = List.filled_by(14, id => Segment { id, from: id, to: 14, cost: 1 })
  expect Method.choose(game, 5) is :plain(14)
}
