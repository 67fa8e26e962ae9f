import random
import ./model

test "two places are in one piece just if the model connects them" (seed: u64) {
  var rng = random.new(seed)
  trails = model.draw_trails(edit rng)
  names = trails.pieces()
  for one in 0..trails.place_count {
    for other in 0..one {
      expect (names[one] == names[other]) == model.connects(trails.segments, [one, other])
    }
  }
}
