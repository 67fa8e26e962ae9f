// What holds in the plain table's loops, and why they end with true prices.
part of rows

spec fn same_outside<T: Cell, lanes>(
  now: [[T; lanes]],
  was: [[T; lanes]],
  start: Int,
  end: Int,
) -> Bool {
  now.size == was.size and every i in 0..now.size { start <= i < end or now[i] == was[i] }
}

proof fn other_rows_stay<T: Cell, lanes>(was: Rows<T, lanes>, now: Rows<T, lanes>, subset: Size) {
  require now.places == was.places
  require same_outside<T, lanes>(
    now.blocks,
    was.blocks,
    subset * now.blocks_per_row,
    (subset + 1) * now.blocks_per_row,
  )

  claim every other: Size { other == subset or now.row(other) == was.row(other) }
}

// The cost is that of a real join at the place, and none is cheaper that has a part above `next`.
spec fn is_best_join(ideal: Ideal, subset: Size, place: Place, next: Int, cost: Int) -> Bool {
  ideal.cell(subset, place) <= cost and every part: Size {
    if part > next and part & (subset & (subset - 1)) == part {
      cost <= ideal.cell(part, place) + ideal.cell(subset ^ part, place)
    }
  }
}

proof fn tries_a_part(
  ideal: Ideal,
  subset: Size,
  part: Size,
  place: Place,
  before: Int,
  after: Int,
) {
  require ideal.sites.size <= max_bits, part != 0, part & (subset & (subset - 1)) == part
  require is_best_join(ideal, subset, place, part, before)
  require after == min(before, ideal.cell(part, place) + ideal.cell(subset ^ part, place))

  claim is_best_join(ideal, subset, place, (part - 1) & (subset & (subset - 1)), after)

  branches.parts_can_join(ideal, subset, part, subset ^ part, place)
  prove every other: Size {
    if other < part and other & (subset & (subset - 1)) == other {
      other <= (part - 1) & (subset & (subset - 1))
    }
  }
}

// The cost is that of a real branch, and none is cheaper that forks at one of the first places.
spec fn is_best_walk(ideal: Ideal, subset: Size, end: Place, forks: Int, cost: Int) -> Bool {
  ideal.cell(subset, end) <= cost <= ideal.cap and every fork: Fork {
    if fork.place < forks and splits(subset, fork.one, fork.other) {
      cost <= ideal.cost_by(fork, end)
    }
  }
}

proof fn tries_a_fork(ideal: Ideal, subset: Size, place: Place, join: Int) {
  require is_best_join(ideal, subset, place, 0, join)

  claim every end: Place { ideal.cell(subset, end) <= join + ideal.distance(place, end) } by {
    branches.a_branch_can_walk(ideal, subset, place, end)
  }

  claim every fork: Fork {
    if splits(subset, fork.one, fork.other) {
      join <= ideal.cell(fork.one, place) + ideal.cell(fork.other, place)
    }
  } by {
    prove subset ^ fork.one == fork.other and subset ^ fork.other == fork.one
    prove fork.one & (subset & (subset - 1)) == fork.one
      or fork.other & (subset & (subset - 1)) == fork.other
  }
}

proof fn best_walk_is_exact(ideal: Ideal, subset: Size, end: Place, cost: Int) {
  require ideal.sites.size <= max_bits, subset < 1 << max_bits, has_several(subset)
  require end < ideal.trails.place_count,
    is_best_walk(ideal, subset, end, ideal.trails.place_count, cost)

  claim cost == ideal.cell(subset, end)

  if ideal.cell(subset, end) < ideal.cap {
    prove cost <= ideal.cost_by(ideal.best_fork(subset, end), end)
  }
}
