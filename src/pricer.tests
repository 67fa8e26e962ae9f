import random
import ./model
import ./trails { Segment }

fn cell_bits(pricer: Pricer) -> Int {
  match pricer {
    :bits8(_) => 8
    :bits16(_) => 16
    :bits32(_) => 32
    :bits64(_) => 64
  }
}

test "a cost at the edge of a width is exact, and is never mistaken for impossible" {
  (total, bits) = each(
    (254, 8),
    (255, 16),
    (65_534, 16),
    (65_535, 32),
    (4_294_967_294, 32),
    (4_294_967_295, 64),
    (8_589_934_590, 64),
  )
  segments: List<Segment> = [
    Segment { id: 0, from: 0, to: 1, cost: u32(total / 2) },
    Segment { id: 1, from: 1, to: 2, cost: u32(total - total / 2) },
  ]
  var pricer = Pricer.new(Trails { place_count: 4, segments })
  expect cell_bits(pricer) == bits
  expect pricer.cost([0, 2]) == total and pricer.cost([0, 2, 1]) == total
  expect pricer.network([2, 0, 1])?.cost == total
  expect pricer.cost([0, 3]) is none
}

// Each scale brings costs near the top of a width, so that sums of parts saturate. The places are
// spread out, so that a row has several blocks.
test "every width agrees with the model" (seed: u64) {
  var rng = random.new(seed)
  var trails = model.draw_trails(edit rng)
  scale = [u32(12), 3200, 200_000_000, 850_000_000][rng.below(4)]
  spread = 13
  trails.place_count *= spread
  for edit segment in trails.segments {
    segment.from *= spread
    segment.to *= spread
    segment.cost *= scale
  }

  var pricer = Pricer.new(trails)
  for _ in 0..2 {
    sites: List<Place> = model.draw_sites(edit rng).map(site => site * spread)
    expected = model.cheapest(trails.segments, sites)
    expect pricer.cost(sites) == expected and pricer.network(sites)?.cost == expected
  }
}
