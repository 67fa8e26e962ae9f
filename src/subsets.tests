import random
import ./model { chain }
import ./trails { Segment }

fn trails_of(place_count: Size, links: [(Place, Place, u32)]) -> Trails {
  var segments = List<Segment>()
  for id, (from, to, cost) in links { segments.push(Segment { id, from, to, cost }) }
  Trails { place_count, segments }
}

test "three sites meet at a place that isn't one of them" {
  star = trails_of(4, [(0, 1, 5), (1, 2, 5), (2, 0, 5), (0, 3, 3), (1, 3, 3), (2, 3, 3)])
  var costs = Table<u8, 64>.new(star, 8)
  expect costs.cost([0, 1]) == 5
  expect costs.cost([0, 1, 2]) == 9
}

// With four lanes a row has two blocks, and with few bits the table often starts afresh.
test "one table prices many hands as the model does" (seed: u64) {
  var rng = random.new(seed)
  trails = model.draw_trails(edit rng)
  var costs = Table<u8, 4>.new(trails, rng.below(7))
  for _ in 0..6 {
    sites = model.draw_sites(edit rng)
    expect costs.cost(sites) == model.cheapest(trails.segments, sites)
  }
}

test "a hand reuses the rows of earlier ones" {
  var costs = Table<u8, 64>.new(chain(9), 8)
  expect costs.cost([1, 3, 5, 7]) == 6
  expect costs.cost([5, 1, 8]) == 7
  expect costs.is_filled.count(is_filled => is_filled) == 7
  expect costs.cost([1, 2, 0]) == 2
  expect costs.is_filled.count(is_filled => is_filled) == 9
}

test "too many sites are refused, unless they're plainly impossible" {
  sites: List<Place> = List.filled_by(max_sites + 1, place => place)
  var costs = Table<u8, 64>.new(Trails { ..chain(30), place_count: 31 }, 8)
  expect costs.cost(sites) fails TooManySites { count: 25 }
  expect costs.cost(sites + [30]) is none
}

test "a traced network is a cheapest one, and has no segment to spare" (seed: u64, free: Bool) {
  var rng = random.new(seed)
  var trails = model.draw_trails(edit rng)
  if free {
    for edit segment in trails.segments { segment.cost /= 4 }
  }

  var costs = Table<u8, 4>.new(trails, rng.below(7))
  for _ in 0..4 {
    sites = model.draw_sites(edit rng)
    found = costs.network(sites)
    expect found?.cost == model.cheapest(trails.segments, sites)
    segments = found?.segments else continue
    expect model.connects(segments, sites)
    for segment in segments {
      expect trails.segments.has(segment)
      expect not model.connects(segments.filter(other => other != segment), sites)
    }
  }
}

test "a trace backs out of a loop of free segments" {
  trails = trails_of(5, [(0, 1, 0), (1, 2, 0), (2, 0, 0), (0, 3, 0), (3, 4, 2)])
  var costs = Table<u8, 64>.new(trails, 8)
  expect costs.network([4, 0])?.segments == trails.segments[3..]
}
