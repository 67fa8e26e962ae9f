import random
import ./hands
import ./model
import ./pricer { Pricer }

test "a hand's cost is inside its bracket, and an extended network is a cheapest one" (seed: u64) {
  set_time_limit(120s)
  var rng = random.new(seed)
  game = model.draw_board_game(edit rng)
  board = Board.new(game.trails, game.cards)
  size = 2 + rng.below(2)
  deal = Deal.new(game.cards.size, size) else panic("it's small")
  brackets = Brackets.new(board, deal)
  var plain = Pricer.new(game.trails)
  for hand in model.all_hands(game.cards.size, size) {
    cost = plain.cost(hands.sites_of(game.cards, hand))
    expect board.is_possible(hand) == (cost is not none)
    if cost is some(exact) {
      bracket = brackets.around(hand)
      expect bracket.low <= exact <= bracket.high and bracket.high < unreachable

      var paths = List<Path>()
      if brackets.extend_network(board, hand, edit paths) is some(extended) {
        expect extended == exact
        expect model.path_cost(board.map, paths, hands.sites_of(game.cards, hand)) == exact
      }
    }
  }
}

// The 2,024 smaller hands fill 32 pages.
test "with too little room, the pages that are kept are spread out, and still hold" (seed: u64) {
  set_time_limit(120s)
  var rng = random.new(seed)
  game = model.draw_board_game(edit rng, card_count: 24)
  board = Board.new(game.trails, game.cards)
  deal = Deal.new(24, 4) else panic("it's small")
  quarters = 1 + rng.below(3)
  brackets = Brackets.new(board, deal, max_brackets: 2024 * 24 * quarters / 4)
  for pages in brackets.pages.chunks(4) {
    expect pages.count(page => not page.brackets.is_empty()) == quarters
  }

  var plain = Pricer.new(game.trails), hand = List.filled(4, Size(0)), paths = List<Path>()
  for _ in 0..20 {
    deal.find_hand(rng.below(deal.count), edit hand)
    exact = plain.cost(hands.sites_of(game.cards, hand)) else continue
    bracket = brackets.around(hand)
    expect bracket.low <= exact <= bracket.high
    if brackets.extend_network(board, hand, edit paths) is some(cost) { expect cost == exact }
  }
}
