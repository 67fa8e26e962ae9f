// What holds as a pruned table is filled, level by level, and the lemmas that carry it along.
part of pruned

// The first `count` sites are marked.
spec fn Marks.show(self, count: Int) -> Bool {
  0 <= count <= max_lineup_size and every place in 0..64 * blocks {
    is_marked(
      @task,
      count,
      place,
      @site_bits[place],
      @tolls[place].exact(),
      has_bit(@with_bits[place / 64], place % 64),
    )
  }
}

spec fn is_marked(
  task: Task,
  count: Int,
  place: Int,
  site_bit: Subset,
  toll: Int,
  has_a_bit: Bool,
) -> Bool {
  require 0 <= count <= max_lineup_size

  if every bit in 0..count { task.line.sites[bit] != place } {
    site_bit == 0 and toll == 1 and not has_a_bit
  } else {
    toll == 0 and any bit in 0..count {
      task.line.sites[bit] == place and site_bit == 1 << bit and has_a_bit == (bit < task.bits)
    }
  }
}

// The marks are those of a task that the table can take.
spec fn Marks.are_ready(self) -> Bool {
  opaque

  claim if result {
    @task.is_valid() and @task.cap == cap<T>() and @task.trails.place_count <= 64 * blocks
  }

  @task.is_valid()
    and @task.cap == cap<T>()
    and @task.trails.place_count <= 64 * blocks
    and @show(@task.line.size)
}

proof fn read_marks<T: Cell, blocks>(marks: Marks<T, blocks>, subset: Subset) {
  require marks.are_ready()

  claim every place in 0..64 * blocks { marks.tolls[place].exact() == marks.task.toll(place) }
  claim every place in 0..64 * blocks {
    if marks.site_bits[place] & ~subset != 0 {
      marks.task.is_outside(subset, place, marks.task.line.size)
        and (not has_bit(marks.with_bits[place / 64], place % 64)
          or marks.task.is_outside(subset, place, marks.task.bits))
    }
  }
}

// No cell is less than the true price.
spec fn is_sound<T: Cell>(row: [T], task: Task, subset: Size) -> Bool {
  every place, cell in row {
    cell.exact() >= min(task.real().cell(subset, place), Int(task.cap))
  }
}

// Each needed cell has the true price.
spec fn is_complete<T: Cell>(row: [T], task: Task, subset: Size) -> Bool {
  every place, cell in row {
    if task.needs(subset, place) { cell.exact() <= task.real().cell(subset, place) }
  }
}

// The row has the join that this cell comes from, if the cell is needed and neither of its parts
// has more than `most` sites.
spec fn has_join<T: Cell>(joins: [T], task: Task, subset: Size, place: Place, most: Int) -> Bool {
  if not task.needs(subset, place) or not bitsets.has_several(subset) { return true }

  fork = task.source(subset, place)
  bitsets.level(fork.one) > most
    or bitsets.level(fork.other) > most
    or (fork.place < joins.size
      and joins[fork.place].exact()
        <= task.real().cell(fork.one, fork.place) + task.real().cell(fork.other, fork.place))
}

spec fn covers_needs(reach: [u64], task: Task, subset: Size) -> Bool {
  every place in 0..64 * reach.size {
    if task.needs(subset, place) { has_bit(reach[place / 64], place % 64) }
  }
}

spec fn Marks.can_finish(self, subset: Subset, ceiling: T, distances: [Block<T>]) -> Bool {
  @are_ready()
    and are_distances<T, blocks>(distances, @task.trails)
    and subset <= @task.whole()
    and ceiling.exact() == @task.ceiling(subset)
}

// Rules 2 and 3 allow a fork at the place.
spec fn Marks.may_fork(
  self,
  joins: [T; 64 * blocks],
  subset: Subset,
  ceiling: T,
  fork: Int,
) -> Bool {
  0 <= fork < min(64 * blocks, @task.trails.place_count)
    and joins[fork].exact() + @tolls[fork].exact() <= ceiling.exact()
    and not (@site_bits[fork] & ~subset != 0 and has_bit(@with_bits[fork / 64], fork % 64))
}

spec fn walks_from<T: Cell>(row: [T], join: T, trails: Trails, fork: Place) -> Bool {
  every place, cell in row { cell.exact() <= join.exact() + shortest(trails, fork, place) }
}

spec fn is_unused<T: Cell>(row: [T], last_split: u16) -> Bool {
  last_split == 0 and every cell in row { cell == T.infinity() }
}

spec fn are_sound<T: Cell, blocks>(rows: [[T; 64 * blocks]], task: Task) -> Bool {
  task.whole() < rows.size
    and every subset in 1..task.whole() + 1 { is_sound(rows[subset], task, subset) }
}

// The subsets in use are just those that have arrived at their level, once each.
spec fn is_booked<T: Cell, blocks>(
  rows: [[T; 64 * blocks]],
  last_splits: [u16],
  ledger: Ledger<blocks>,
  task: Task,
) -> Bool {
  rows.size == last_splits.size <= 1 << max_lineup_size
    and are_sound<T, blocks>(rows, task)
    and (every level in 0..max_lineup_size + 1 {
      are_arrivals(ledger.arrivals(level), level, last_splits, task)
    })
    and every subset in 0..rows.size {
      ledger.arrivals(bitsets.level(subset)).has(u16(subset))
        or (is_unused<T>(rows[subset], last_splits[subset])
          and (subset > task.whole() or bitsets.level(subset) != 1))
    }
}

spec fn are_arrivals(subsets: [Subset], level: Int, last_splits: [u16], task: Task) -> Bool {
  are_different(subsets) and every subset in subsets {
    0 < subset <= task.whole()
      and subset < last_splits.size
      and bitsets.level(subset) == level
      and (level == 1 or last_splits[subset] != 0)
  }
}

// The levels up to `done` are finished, and have every subset that's needed.
spec fn is_finished<T: Cell, blocks>(
  rows: [[T; 64 * blocks]],
  ledger: Ledger<blocks>,
  task: Task,
  done: Int,
) -> Bool {
  has_final_rows<T, blocks>(rows, ledger, task, done)
    and (every level in 0..done + 1 {
      every subset in ledger.arrivals(level) { ledger.listed().has(subset) }
    })
    and every subset in 1..task.whole() + 1 {
      every place: Place {
        if task.needs(subset, place) and bitsets.level(subset) <= done {
          ledger.listed().has(u16(subset))
        }
      }
    }
}

// Each listed subset has its needed cells, and can be joined to others at those places.
spec fn has_final_rows<T: Cell, blocks>(
  rows: [[T; 64 * blocks]],
  ledger: Ledger<blocks>,
  task: Task,
  done: Int,
) -> Bool {
  every at, subset in ledger.listed() {
    0 < subset <= task.whole()
      and subset < rows.size
      and 0 < bitsets.level(subset) <= done
      and is_complete(rows[subset], task, subset)
      and every place in 0..64 * blocks {
        if task.needs(subset, place) { ledger.reaches(at, place) }
      }
  }
}

// The rows above level `done` have their needed joins of parts with at most `most` sites.
spec fn has_joins<T: Cell, blocks>(
  rows: [[T; 64 * blocks]],
  task: Task,
  done: Int,
  most: Int,
) -> Bool {
  task.whole() < rows.size and every subset in 1..task.whole() + 1 {
    every place: Place {
      bitsets.level(subset) <= done or has_join(rows[subset], task, subset, place, most)
    }
  }
}

spec fn ends_levels(ends: [Size], listed: [Subset], done: Int) -> Bool {
  done < ends.size and done >= 0 and ends[done] == listed.size and every level in 0..done + 1 {
    ends[level] <= listed.size
      and every at, subset in listed { (at < ends[level]) == (bitsets.level(subset) <= level) }
  }
}

// The splits from `first` on each have a part at the level, and include every such split that a
// needed cell comes from.
spec fn has_needed_splits<blocks>(
  ledger: Ledger<blocks>,
  task: Task,
  level: Int,
  first: Int,
) -> Bool {
  (every split in first..ledger.split_count { is_split_at(task, level, ledger.parts_of(split)) })
    and every subset in 1..task.whole() + 1 {
      every place: Place {
        if task.needs(subset, place) and bitsets.has_several(subset) {
          lists_fork(ledger, task.source(subset, place), level, first)
        }
      }
    }
}

spec fn is_split_at(task: Task, level: Int, parts: (Subset, Subset)) -> Bool {
  0 < parts.0 <= task.whole()
    and 0 < parts.1 <= task.whole()
    and parts.0 & parts.1 == 0
    and bitsets.level(parts.1) <= bitsets.level(parts.0) == level
}

spec fn lists_fork<blocks>(ledger: Ledger<blocks>, fork: Fork, level: Int, first: Int) -> Bool {
  max(bitsets.level(fork.one), bitsets.level(fork.other)) != level
    or any split in first..ledger.split_count {
      (one, other) = ledger.parts_of(split)
      (one == fork.one and other == fork.other) or (one == fork.other and other == fork.one)
    }
}

// No cell has gone up, and the finished rows are as they were.
spec fn only_lowers<T: Cell, blocks>(
  was: [[T; 64 * blocks]],
  now: [[T; 64 * blocks]],
  done: Int,
) -> Bool {
  was.size == now.size and every subset in 0..now.size {
    (bitsets.level(subset) > done or now[subset] == was[subset])
      and every place in 0..64 * blocks { now[subset][place].exact() <= was[subset][place].exact() }
  }
}

spec fn is_joined<T: Cell, blocks>(
  was: [[T; 64 * blocks]],
  now: [[T; 64 * blocks]],
  parts: (Subset, Subset),
) -> Bool {
  (one, other) = parts
  one < was.size and other < was.size and one | other < now.size and every place in 0..64 * blocks {
    now[one | other][place].exact() <= was[one][place].exact() + was[other][place].exact()
  }
}

proof fn starts_in_order<T: Cell, blocks>(
  rows: [[T; 64 * blocks]],
  last_splits: [u16],
  ledger: Ledger<blocks>,
  task: Task,
) {
  require task.is_valid(),
    task.cap == cap<T>(),
    task.whole() < rows.size,
    rows.size == last_splits.size <= 1 << max_lineup_size
  require every subset in 0..rows.size { is_unused<T>(rows[subset], last_splits[subset]) }
  require ledger.count == 0, ledger.arrivals(1).size == task.bits
  require every bit, subset in ledger.arrivals(1) { subset == 1 << bit }
  require every level: Int { level == 1 or ledger.arrivals(level).is_empty() }

  claim is_booked<T, blocks>(rows, last_splits, ledger, task)
  claim is_finished<T, blocks>(rows, ledger, task, 0) and has_joins<T, blocks>(rows, task, 0, 0)

  prove every subset in 1..task.whole() + 1 {
    bitsets.level(subset) > 0
      and (bitsets.level(subset) == 1) == ledger.arrivals(1).has(u16(subset))
  } by {
    bitsets.level_counts_sites(subset)
    if bitsets.level(subset) == 1 {
      prove subset == 1 << subset.trailing_zeros() and subset.trailing_zeros() < task.bits
      prove ledger.arrivals(1)[subset.trailing_zeros()] == subset
    }
  }
}

// A needed subset has a finite join by the time that its level comes, so it's waiting there.
proof fn needed_subsets_arrive<T: Cell, blocks>(
  rows: [[T; 64 * blocks]],
  last_splits: [u16],
  ledger: Ledger<blocks>,
  task: Task,
  level: Int,
) {
  require task.cap == cap<T>(),
    is_booked<T, blocks>(rows, last_splits, ledger, task),
    has_joins<T, blocks>(rows, task, level - 1, level - 1)

  claim every subset in 1..task.whole() + 1 {
    every place: Place {
      if task.needs(subset, place) and bitsets.level(subset) == level {
        ledger.arrivals(level).has(u16(subset))
      }
    }
  } by {
    bitsets.level_counts_sites(subset)
    if level > 1 {
      fork = task.source(subset, place)
      bitsets.levels_add_up(subset, fork.one, fork.other)
      prove rows[subset][fork.place] != T.infinity()
    }
  }
}

proof fn finds_needed_splits<T: Cell, blocks>(
  rows: [[T; 64 * blocks]],
  ledger: Ledger<blocks>,
  task: Task,
  level: Int,
  ends: [Size],
  first: Int,
) {
  require task.is_valid(), task.trails.place_count <= 64 * blocks, 1 <= level <= task.bits
  require is_finished<T, blocks>(rows, ledger, task, level),
    ends_levels(ends, ledger.listed(), level)
  require ledger.pairs_up(ends[level - 1], ends[min(level, task.bits - level)], first)

  claim has_needed_splits(ledger, task, level, first)

  prove every subset in 1..task.whole() + 1 {
    every place: Place {
      if task.needs(subset, place) and bitsets.has_several(subset) {
        lists_fork(ledger, task.source(subset, place), level, first)
      }
    }
  } by {
    fork = task.source(subset, place)
    bitsets.level_is_at_most(subset, task.bits)
    if ledger.listed().find(u16(fork.one)) is some(one)
        and ledger.listed().find(u16(fork.other)) is some(other) {
      prove ledger.reaches(one, fork.place) and ledger.reaches(other, fork.place)
      prove ledger.can_join(max(one, other), min(one, other))
    }
  }
}

proof fn joins_are_sound<T: Cell, blocks>(
  rows: [[T; 64 * blocks]],
  task: Task,
  one: Subset,
  other: Subset,
  level: Int,
) {
  require task.is_valid(),
    task.cap == cap<T>(),
    are_sound<T, blocks>(rows, task),
    is_split_at(task, level, (one, other))

  claim 0 < one | other <= task.whole()
    and bitsets.level(one | other) == (one | other).count_ones() > max(level, 1)
  claim every k in 0..64 * blocks {
    rows[one][k].plus(rows[other][k]).exact()
      >= min(task.real().cell(one | other, k), Int(task.cap))
  } by {
    branches.parts_can_join(task.real(), one | other, one, other, k)
  }
}

proof fn has_every_join<T: Cell, blocks>(
  was: [[T; 64 * blocks]],
  now: [[T; 64 * blocks]],
  ledger: Ledger<blocks>,
  task: Task,
  level: Int,
  first: Int,
) {
  require task.trails.place_count <= 64 * blocks,
    is_finished<T, blocks>(was, ledger, task, level),
    has_joins<T, blocks>(was, task, level, level - 1)
  require has_needed_splits(ledger, task, level, first), only_lowers<T, blocks>(was, now, level)
  require every split in first..ledger.split_count {
    is_joined<T, blocks>(was, now, ledger.parts_of(split))
  }

  claim has_joins<T, blocks>(now, task, level, level)

  prove every subset in 1..task.whole() + 1 {
    every place: Place {
      bitsets.level(subset) <= level or has_join(now[subset], task, subset, place, level)
    }
  } by {
    fork = task.source(subset, place)
    prove has_join(was[subset], task, subset, place, level - 1)
      and lists_fork(ledger, fork, level, first)
    prove ledger.listed().has(u16(fork.one)) and ledger.listed().has(u16(fork.other))
    prove is_complete(was[fork.one], task, fork.one)
      and is_complete(was[fork.other], task, fork.other)
    prove u16(fork.one) | u16(fork.other) == subset and u16(fork.other) | u16(fork.one) == subset
  }
}

proof fn ends_with_prices<T: Cell, blocks>(
  rows: [[T; 64 * blocks]],
  last_splits: [u16],
  ledger: Ledger<blocks>,
  task: Task,
) {
  require task.is_valid(), task.cap == cap<T>()
  require is_booked<T, blocks>(rows, last_splits, ledger, task),
    is_finished<T, blocks>(rows, ledger, task, task.bits)

  claim gives_prices<T>(rows[task.whole()], task)
  claim every subset in 0..rows.size {
    is_unused<T>(rows[subset], last_splits[subset]) or ledger.listed().has(u16(subset))
  } by {
    bitsets.level_is_at_most(subset, task.bits)
  }

  bitsets.level_is_at_most(task.whole(), task.bits)
  prove every end, cell in rows[task.whole()] {
    if task.is_target(end) { cell.exact() <= task.real().cell(task.whole(), end) }
  } by {
    needs.target_is_needed(task, end)
  }
}
