import random
import ./atlas { Atlas }
import ./ledger { Crowded }
import ./model
import ./pricer { Pricer }

test "one table prices many hands as the plain one does" (seed: u64) {
  set_time_limit(120s)
  var rng = random.new(seed)
  cost_limit = 2 + rng.below(8)
  atlas = Atlas.new(model.draw_board(edit rng, 20, cost_limit))
  var plain = Pricer.new(atlas.trails), pruned = Pruned<u8, 1>.new()
  for _ in 0..3 {
    count = 2 + rng.below(7)
    sites = model.draw_places(edit rng, 20, count)
    lineup = Lineup.new(atlas, sites)
    pruned.fill(atlas.narrow_distances, lineup, count - 1, proof_only(atlas.trails))
    expect Int(pruned.cost(Size(lineup.sites[count - 1]))) == plain.cost(sites)
  }
}

test "with a bit for every site, the table prices the hand with any other place" (seed: u64) {
  set_time_limit(120s)
  var rng = random.new(seed)
  cost_limit = 2 + rng.below(8)
  atlas = Atlas.new(model.draw_board(edit rng, 20, cost_limit))
  count = 2 + rng.below(6)
  sites = model.draw_places(edit rng, 20, count)
  var plain = Pricer.new(atlas.trails), pruned = Pruned<u16, 1>.new()
  pruned.fill(atlas.distances, Lineup.new(atlas, sites), count, proof_only(atlas.trails))
  for place in 0..20 {
    expect Int(pruned.cost(place)) == plain.cost(sites + [place])
  }
}

test "a star has too many subsets for the ledger" {
  atlas = Atlas.new(model.star(13))
  var pruned = Pruned<u8, 1>.new()
  lineup = Lineup.new(atlas, model.run_of_places(0, 13))
  expect pruned.fill(atlas.narrow_distances, lineup, 12, proof_only(atlas.trails)) fails Crowded {}
}
