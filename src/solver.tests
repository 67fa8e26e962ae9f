import random
import ./model
import ./trails { Place, Trails }

// The hand at `large` is passed as one with too many sites for a lineup would be.
fn expect_cheapest(trails: Trails, hands: [List<Place>], large: Int? = none) {
  map = Atlas.new(trails)
  rosters: List<Roster> = List.filled_by(hands.size, i => {
    if i == large { Roster.of_many(map, hands[i]) } else { :few(Lineup.new(map, hands[i])) }
  })

  found = Solver.new(map).networks(rosters)

  // The second time, it has the plain table that it kept from the first.
  var reused = Solver.new(map)
  for _ in 0..2 { expect reused.costs(rosters) == found.costs }
  expect large is none or reused.plain is not none

  solved = Solver.new(map).networks_and_extensions(rosters)
  expect solved.networks.costs == found.costs
  var plain = Pricer.new(trails)
  for i, sites in hands {
    for place in 0..trails.place_count {
      cost = solved.extended[i * map.blocks + place / 64][place % 64]
      expect cost == unreachable or Int(cost) == plain.cost(sites + [place])
    }

    expect Int(found.costs[i]) == plain.cost(sites)
    expect model.path_cost(map, found.paths_of(i), sites) == plain.cost(sites)
  }
}

// The larger costs overflow a byte for some hands, or for all of them.
test "networks are as cheap as the plain table's, in every shape of row" (seed: u64) {
  set_time_limit(120s)
  var rng = random.new(seed)
  cost_limit = [2, 7, 70, 4000][rng.below(4)]
  spread = [1, 8, 16][rng.below(3)]
  trails = model.spread_out(model.draw_board(edit rng, 16, cost_limit), spread)
  var hands = List<List<Place>>()
  for _ in 0..3 {
    count = 2 + rng.below(6)
    hands.push(model.draw_places(edit rng, 16, count).map(place => place * spread))
  }

  expect_cheapest(trails, hands)
  expect_cheapest(trails, hands, large: rng.below(hands.size))
}

test "a cost at the edge of a width is exact" {
  total = each(253, 254, 255, 256, 65_533)
  expect_cheapest(model.star_costing([u32(total - 160), 80, 80]), [[1, 2], [0, 1, 2], [0, 3]])
}

test "a hand that crowds the pruned table goes to the plain one" {
  set_time_limit(120s)
  expect_cheapest(model.star(11), [[0, 1, 2], model.run_of_places(0, 11), [3, 4, 5, 11]])
}

test "the most sites are priced on the most places" {
  set_time_limit(120s)
  map = Atlas.new(model.chain(256))
  sites: List<Place> = List.filled_by(16, i => 255 - i * 16)
  rosters: List<Roster> = [:few(Lineup.new(map, sites)), :few(Lineup.new(map, [255, 0]))]
  solved = Solver.new(map).networks_and_extensions(rosters)
  expect Solver.new(map).costs(rosters) == [240, 255] and solved.networks.costs == [240, 255]
  expect model.path_cost(map, solved.networks.paths_of(0), sites) == 240

  // With its toll, 254 no longer fits under a byte's ceiling, so that cell is unknown.
  expect solved.extended[0][2] == 253 and solved.extended[0][1] == unreachable
}
