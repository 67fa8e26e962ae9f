import random
import ./model

test "a path is a cheapest one, even where free segments make a loop" (seed: u64, free: Bool) {
  var rng = random.new(seed)
  var trails = model.draw_trails(edit rng)
  if free {
    for edit segment in trails.segments { segment.cost /= 4 }
  }

  spread = 1 + rng.below(40)
  atlas = Atlas.new(model.spread_out(trails, spread))
  ends = model.draw_sites(edit rng, 2)
  (from, to) = (ends[0] * spread, ends[1] * spread)
  cost = model.cheapest(trails.segments, ends) else {
    expect atlas.distance(from, to) == unreachable
    return
  }

  var places = List<Place>()
  atlas.each_place(Path { from: u8(from), to: u8(to) }, place => places.push(place / spread))
  steps = List.filled_by(places.size - 1, i => model.cheapest(trails.segments, places[i..i + 2]))
  expect atlas.distance(from, to) == cost
  expect places.first() == ends[0] and places.last() == ends[1]
  expect steps.sum(step => step else panic("each step joins two places")) == cost
}
