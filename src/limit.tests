import random
import ./model

// The map is two chains of 30 places, which a last segment may join. Most cards lie on one of them.
fn draw_game(edit rng: random.Rng) -> Game {
  blocked: List<Size> = if rng.below(4) == 0 { [] } else { [29] }
  most = [8, 14, 28][rng.below(3)]
  cards = List.filled_by(7, i => {
    (first, places) = [(0, 30), (30, 30), (0, 30), (30, 30), (0, 60)][rng.below(5)]
    count = most / 2 + rng.below(most / 2)
    sites: List<Place> = model.draw_places(edit rng, places, count).map(site => first + site)
    Card { name: "C{i}", sites }
  })

  model.game_of(model.chain(60).without(blocked), cards)
}

fn model_refusal(game: Game, hand: [Size]) -> TooLarge? {
  sites = Set.of(hand.flat_map(card => copy game.cards[card].sites)).keys()
  if sites.size <= 24 or not model.connects(game.trails.segments, sites) { return none }
  TooLarge { hand: copy hand, card_names: hand.map(card => "C{card}"), site_count: sites.size }
}

fn refusal_of_hands(game: Game, size: Size) -> TooLarge? {
  check_hands(game, size) catch refusal { return refusal }
  none
}

fn refusal_of_hand(game: Game, hand: [Size]) -> TooLarge? {
  check_hand(game, hand) catch refusal { return refusal }
  none
}

test "the hand that's refused is the model's first" (seed: u64) {
  set_time_limit(120s)
  var rng = random.new(seed)
  game = draw_game(edit rng)
  size = 1 + rng.below(5)
  var first: TooLarge? = none
  for hand in model.all_hands(game.cards.size, size) {
    expected = model_refusal(game, hand)
    expect refusal_of_hand(game, hand) == expected
    if first is none { first = expected }
  }

  expect refusal_of_hands(game, size) == first
}

// Each card is a first place and a number of sites. The map has a gap after its first 30 places.
fn game_of_runs(runs: [(Int, Int)]) -> Game {
  cards = runs.map(((first, count)) => Card { name: "", sites: model.run_of_places(first, count) })
  model.game_of(model.chain(60).without([29]), cards)
}

test "24 sites are allowed, and 25 aren't" {
  expect refusal_of_hands(game_of_runs([(0, 13), (11, 13), (5, 2), (23, 2)]), 2) is none
  expect refusal_of_hand(game_of_runs([(0, 13), (11, 13)]), [0, 1]) is none
  expect refusal_of_hands(game_of_runs([(0, 13), (12, 13)]), 2)?.site_count == 25
}

test "the first hand needn't be in the piece that has the first card or the first place" {
  game = game_of_runs([(0, 2), (30, 13), (0, 13), (13, 13), (43, 13)])
  expect refusal_of_hands(game, 2)?.hand == [1, 4]
}

test "a deck with too many hands to try passes if its cards are small, or share their sites" {
  (runs, size) = each(
    (List.filled_by(200, i => (i % 28, 2 + Int(i < 8))), 8),
    (List.filled_by(200, i => (i % 2 * 30 + i % 20, 5)), 50),
  )
  expect refusal_of_hands(game_of_runs(runs), size) is none
}

test "a few long cards among billions of hands are quick to check" {
  short = List.filled_by(200, i => (i % 28, 2))
  overlapping = List.filled_by(5, i => (i, 5))
  expect refusal_of_hands(game_of_runs(each(short + overlapping, overlapping + short)), 6) is none

  apart = List.filled_by(5, i => (5 * i, 5))
  expect refusal_of_hands(game_of_runs(short + apart), 5)?.hand == [200, 201, 202, 203, 204]
}
