import random
import ./game { Card }
import ./model
import ./trails { Place, Segment }

test "the list of hands is the model's" (seed: u64) {
  var rng = random.new(seed)
  game = model.draw_game(edit rng)
  size = 1 + rng.below(model.deck_size)
  var expected = "      cost  cards\n"
  for held in model.all_hands(model.deck_size, size) {
    cost = model.hand_cost(game.cards, game.trails.segments, held)
    price = if cost is some(number) { "{number}" } else { "impossible" }
    expected.add("{price.pad_start(10)}  {held.map(card => "C{card}").join(", ")}\n")
  }

  var printed = List<u8>()
  all_hands(game, size, () => {}, line => printed.extend(line))
  expect printed.utf8_lossy() == expected
}

test "on a board, the pages hold the plain table's lines" (seed: u64) {
  set_time_limit(120s)
  var rng = random.new(seed)
  game = model.draw_board_game(edit rng, card_count: 13)
  size = 1 + rng.below(3)
  var expected = List<u8>(), printed = List<u8>()
  plain_hand_lines(game, size, :usual, line => expected.extend(line))
  all_hands(game, size, () => {}, page => printed.extend(page))
  expect printed.utf8_lossy() == "      cost  cards\n{expected.utf8_lossy()}"

  var chosen = Method.choose(game, size), in_small_pages = List<u8>()
  if edit chosen is :pruned(prices) {
    prices.page_size = 1 + rng.below(20)
    pruned_hand_lines(prices, page => in_small_pages.extend(page))
    expect in_small_pages.utf8_lossy() == expected.utf8_lossy()
  }
}

fn listings(game: Game, size: Size, top: Int) -> List<Text> {
  var printed = List<u8>()
  all_hands(game, size, () => {}, page => printed.extend(page))
  [
    printed.utf8_lossy(),
    best_bargains(game, size, top, () => {}),
    worst_losses(game, size, top, () => {}),
  ]
}

// The change is too much for the pruned table, and is no use to any hand.
fn expect_same_listings(game: Game, changed: Game, size: Size, top: Int) {
  expect method.can_prune(game.trails, size) and not method.can_prune(changed.trails, size)
  expect listings(changed, size, top) == listings(game, size, top)
}

// It leads to the next place.
fn add_segment(edit game: Game, from: Place, cost: u32) {
  id = game.segment_names.size
  game.trails.segments.push(Segment { id, from, to: from + 1, cost })
  game.segment_names.push("S{id}")
}

fn with_dear_segment(take game: Game) -> Game {
  game.trails.place_count += 2
  add_segment(edit game, game.trails.place_count - 2, 65_534)
  game
}

test "a dear segment that no hand can use changes nothing that's printed" (seed: u64) {
  set_time_limit(120s)
  var rng = random.new(seed)
  game = model.draw_board_game(edit rng, card_count: 5)
  size = 1 + rng.below(2)
  expect_same_listings(game, with_dear_segment(game), size, 1 + rng.below(5))
}

test "nor does it if an island's cards are too few for a hand, and have too many sites for one" {
  set_time_limit(120s)
  var rng = random.new(each(u64(1), 2, 3))
  var game = model.draw_board_game(edit rng)
  first = game.trails.place_count
  game.trails.place_count += 27
  for from in first..first + 26 { add_segment(edit game, from, 1) }
  for card in 0..3 {
    sites: List<Place> = List.filled_by(9, i => first + card * 9 + i)
    game.cards.push(Card { name: "Island {card}", sites })
  }

  expect Method.choose(game, 4) is :pruned(_)
  expect_same_listings(game, with_dear_segment(game), 4, 5)
}

test "nor do spare places, beyond the pruned table's 256" {
  set_time_limit(120s)
  var rng = random.new(1)
  game = model.draw_board_game(edit rng, card_count: 4)
  var changed = copy game
  changed.trails.place_count = 257
  expect_same_listings(game, changed, 2, 3)
}

expect padded(0).utf8_lossy() == "         0" and padded(65_533).utf8_lossy() == "     65533"

// Costs and rewards of every length make the columns wider than their headings, or not.
test "the table of payouts is laid out like the others" (seed: u64) {
  var rng = random.new(seed)
  var game = model.draw_game(edit rng)
  for edit segment in game.trails.segments { segment.cost *= u32(10.pow(rng.below(9))) }
  for edit card in game.cards { card.reward = u32(rng.below(10.pow(rng.below(10)))) }
  (size, top) = (1 + rng.below(model.deck_size), 1 + rng.below(4))
  hands = model.all_hands(model.deck_size, size)
  found = payouts.find(game, size, top)
  var rows: List<List<Text>> = [["profit", "reward", "cost", "cards"]]
  for payout in found.overpaid.kept + found.underpaid.kept {
    (reward, cost, names) = (payout.reward, payout.cost, card_names(game, hands[payout.number]))
    rows.push(["{reward - cost}", "{reward}", "{cost}", names])
  }

  listing = unicode.format_table(rows, [:right, :right, :right])
  var printed = List<u8>()
  worst_payouts(game, size, top, is_distinct: false, () => {}, lines => printed.extend(lines))
  expect printed.utf8_lossy().cut('\n').1 == if rows.size == 1 { "" } else { "\n{listing}" }
}
