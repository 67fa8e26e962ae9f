const ab = Segment { id: 0, from: 0, to: 1, cost: 3 }
const cb = Segment { id: 1, from: 2, to: 1, cost: 4 }
const ca = Segment { id: 2, from: 2, to: 0, cost: 0 }
const de = Segment { id: 3, from: 3, to: 4, cost: 9 }

test "a segment can be taken from either end" {
  expect Network.along(0, [ab, cb], [0, 2]) == Network { start: 0, segments: [ab, cb], cost: 7 }
}

test "a segment that's repeated, closes a loop or isn't attached is left out" {
  expect Network.along(0, [ab, de, ab, cb, ca], [0, 2]) == Network.along(0, [ab, cb], [0, 2])
}

test "a route that misses a site makes no network" {
  expect Network.along(0, [ab], [0, 2]) is none
  expect Network.along(0, [ab, de], [0, 4]) is none
}
