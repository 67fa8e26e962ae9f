import random
import ./method { Method }
import ./model

// This is what `losses` first goes by to skip a segment, so a bound that's too low would drop a
// line from the ranking.
test "over several pages, the quick bound is the cost of every network's detours" (seed: u64) {
  set_time_limit(120s)
  var rng = random.new(seed)
  game = model.draw_board_game(edit rng, card_count: 34)
  :pruned(prices) = Method.choose(game, 2) else return
  survey = Survey.new(prices, 0, prices.deal.count)
  expect survey.pages.size == 2

  for _ in 0..2 {
    segment = game.trails.segments[rng.below(game.trails.segments.size)]
    after = prices.board.without(segment).map
    if after.piece_of([segment.from, segment.to]) is none { continue }

    detours = Detours.new(prices.board.map, after)
    expect survey.most_extra(after)
      == survey.pages.sum(page => detours.extras_of(page.networks).sum())
    estimate = survey.estimate(segment)
    expect survey.finish(estimate).settled.total_extra
      <= estimate.most_extra()
      <= survey.most_extra(after)
  }
}
