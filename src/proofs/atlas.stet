// What holds as the atlas's distances and first steps are worked out.
part of atlas

spec fn steps_lead_on(
  trails: Trails,
  steps: [Block<u16>],
  distances: [Block<u16>],
  blocks: Blocks,
) -> Bool {
  steps.size == trails.place_count * blocks
    and steps.size <= distances.size
    and every from in 0..trails.place_count {
      every to in 0..64 * blocks {
        at = from * blocks + to / 64
        leads_on(trails, from, to, steps[at][to % 64], distances[at][to % 64])
      }
    }
}

// Paths may pass through the first `vias` places, and in the first `done` cells through one more.
spec fn is_under_way(
  trails: Trails,
  distances: [Block<u16>],
  steps: [Block<u16>],
  blocks: Blocks,
  vias: Size,
  done: Int,
) -> Bool {
  vias <= max_places
    and steps_lead_on(trails, steps, distances, blocks)
    and is_table_of(distances, blocks, trails.place_count, (from, to) => {
      if from * blocks * 64 + to < done {
        through(trails, vias + 1, from, to, unreachable)
      } else {
        through(trails, vias, from, to, unreachable)
      }
    })
}

proof fn block_is_of_one_row(blocks: Blocks, from: Place, block: Int) {
  require 0 <= block < blocks

  claim every row in 0..64 * blocks {
    every column in 0..64 * blocks {
      (row * blocks + column / 64 == from * blocks + block)
        == (row == from and column / 64 == block)
    }
  }
}

proof fn goes_by_the_same_step(trails: Trails, via: Place, from: Place, step: Place) {
  spec lead = through(trails, via, from, via, unreachable)

  require lead < unreachable, leads_on(trails, from, via, step, lead)

  claim every to: Place {
    from == via
      or leads_on(trails, from, to, step, lead + through(trails, via, via, to, unreachable))
  } by {
    floyd.is_a_path(trails, via, via, to, unreachable)
    capped.no_detour_is_shorter(trails, step, via, to, unreachable)
  }
}
