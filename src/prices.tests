import random
import ./game { Card }
import ./model

fn game_with(place_count: Size, card_count: Size) -> Game {
  cards = List.filled_by(card_count, i => {
    Card { name: "", sites: [i % place_count, (i + 1) % place_count] }
  })

  model.game_of(model.chain(place_count), cards)
}

test "a deck with few sites and many hands is left to the plain table" {
  expect Method.choose(game_with(6, 12), 3) is :plain(:whole_deck(6))
  :pruned(prices) = Method.choose(game_with(12, 12), 2) else panic("it has many sites")
  expect prices.costs(0, 3) == [2, 3, 4] and prices.costs(65, 66) == [11]
}

// The deck is the same on both maps. Only on the star do its hands crowd the pruned table.
test "so is a deck with few sites whose hands would each need a plain table anyway" {
  set_time_limit(120s)
  var rng = random.new(1)
  cards = model.draw_cards(edit rng, 10, 14, 5)
  expect Method.choose(model.game_of(model.chain(15), cards), 5) is :pruned(_)
  expect Method.choose(model.game_of(model.star(14), cards), 5) is :plain(:whole_deck(14))
}
