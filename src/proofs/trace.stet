// What holds as a network is traced through a pruned table.
part of pruned

import ../theory/capped

// Each subset's chain has only its own splits, of those before `linked`.
spec fn is_chained<blocks>(last_splits: [u16], ledger: Ledger<blocks>, linked: Int) -> Bool {
  (every subset, split in last_splits { ledger.leads_to_parts(split, subset, linked) })
    and every split in 1..linked {
      (one, other) = ledger.parts_of(split)
      ledger.leads_to_parts(ledger.previous_of(split), one | other, linked)
    }
}

// The paths so far grow from the root. Each site is on them, or is in an open branch that ends on
// them, and together they cost no more than the price.
spec fn Pruned.is_tracing(self, task: Task, found: [Path], open: [Branch]) -> Bool {
  root = task.line.sites.get(task.line.size - 1) else 0
  task.is_valid()
    and task.cap == cap<T>()
    and task.price() < task.cap
    and are_sound<T, blocks>(@rows, task)
    and paths.grow_from(root, found)
    and paths.are_on_map(task.trails, found)
    and (every branch in open {
      0 < branch.subset <= task.whole()
        and branch.end < task.trails.place_count
        and paths.visits(root, found, branch.end)
    })
    and (every bit in 0..task.bits {
      paths.visits(root, found, task.line.sites[bit])
        or any branch in open { holds(branch.subset, bit) }
    })
    and paths.length(task.trails, found) + @cost_of(open) <= task.price()
}

spec fn Pruned.cost_of(self, open: [Branch]) -> Int {
  open.sum(branch => @cell(branch.subset, branch.end))
}

proof fn starts_tracing<T: Cell, blocks>(table: Pruned<T, blocks>, task: Task) {
  spec root = task.line.sites[task.line.size - 1]

  require task.is_valid(), task.cap == cap<T>(), table.can_trace(task)
  require table.whole_cell(root) == task.price(), task.price() < task.cap

  claim table.is_tracing(task, [], [Branch { subset: table.whole, end: root }])

  bitsets.full_holds_every_bit(task.bits)
}

proof fn traces_a_fork<T: Cell, blocks>(
  table: Pruned<T, blocks>,
  task: Task,
  found: [Path],
  open: [Branch],
  parts: [Branch; 2],
) {
  require not open.is_empty(), table.is_tracing(task, found, open)
  require bitsets.splits(open[0].subset, parts[0].subset, parts[1].subset),
    parts[0].end == parts[1].end
  require table.cell(open[0].subset, open[0].end)
    >= min(table.cost_of(parts) + shortest(task.trails, open[0].end, parts[0].end), Int(task.cap))

  claim table.is_tracing(task, with_path(found, open[0].end, parts[0].end), parts + open[1..])

  ends: List<Place> = [open[0].end, parts[0].end]
  bitsets.parts_share_the_bits(open[0].subset, parts[0].subset, parts[1].subset)
  prove open == [open[0]] + open[1..]
    and paths.length(task.trails, found) >= 0
    and table.cost_of(open[1..]) >= 0
  capped.stays_on_the_map(task.trails, ends, unreachable)
}

proof fn traces_a_part<T: Cell, blocks>(
  table: Pruned<T, blocks>,
  task: Task,
  found: [Path],
  part: Branch,
  others: [Branch],
) {
  require table.is_tracing(task, found, [part] + others)

  claim if part.subset.count_ones() == 1 {
    table.is_tracing(
      task,
      with_path(found, part.end, task.line.sites[part.subset.trailing_zeros()]),
      others,
    )
  } else {
    table.is_tracing(task, found, others + [part])
  }

  prove ([part] + others)[0] == part
    and paths.length(task.trails, found) >= 0
    and table.cost_of(others) >= 0

  if part.subset.count_ones() == 1 {
    bit = part.subset.trailing_zeros()
    prove part.subset == 1 << bit and bit < task.bits
    bitsets.holds_one_bit(bit)
    branches.one_site_needs_a_path(task.real(), bit)
    capped.goes_both_ways(task.trails, part.end, task.line.sites[bit], unreachable)
    prove shortest(task.trails, part.end, task.line.sites[bit]) <= table.cell(part.subset, part.end)
  }
}

proof fn ends_with_a_network<T: Cell, blocks>(table: Pruned<T, blocks>, task: Task, found: [Path]) {
  require table.is_tracing(task, found, [])

  claim is_network(task.trails, found, task.line.listed(), task.price())

  root = task.line.sites[task.line.size - 1]
  paths.reach_what_they_visit(root, found, task.line.listed())
  paths.cost_at_least_the_price(task.trails, found, task.line.listed())
}
