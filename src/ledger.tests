// Has `count` different subsets of `level` sites wait.
fn fill_level(edit ledger: Ledger<1>, level: Int, count: Int) {
  var subset: Subset = 0
  for _ in 0..count {
    subset += 1
    while subset.count_ones() != level { subset += 1 }
    ledger.link(1, subset, 0)
  }
}

test "a level that's full refuses one more subset" {
  var ledger = Ledger<1>.new()
  fill_level(edit ledger.value, 4, max_per_level)
  expect ledger.open_level(4) == max_per_level
  expect ledger.link(1, 0xf000, 0) fails Crowded {}
}

test "a level isn't opened unless all of its subsets can be finished" {
  var ledger = Ledger<1>.new()
  fill_level(edit ledger.value, 4, 2)
  for subset in 0..max_subsets - 2 { ledger.finish(subset, u16(subset), [0]) }
  expect ledger.open_level(4) == 2
  ledger.finish(max_subsets - 2, 0xffff, [0])
  expect ledger.open_level(4) fails Crowded {}
}
