// What holds as the ledger lists its splits.
part of ledger

// The number that stands for a split in `splits`.
spec fn Ledger.entry(self, at: Int, other: Int) -> Int {
  Int(@subsets.get(at) else 0) * 0x1_0000 + other
}

// These splits pair subsets from `start` on with their partners. They cover those before `next`,
// and that one's partners before `next_partner`.
spec fn Ledger.lists_splits(
  self,
  entries: [u32],
  start: Int,
  partners_end: Int,
  next: Int,
  next_partner: Int,
) -> Bool {
  (every entry in entries { @is_entry_from(start, entry) }) and every at in start..next + 1 {
    every other in 0..partners_end {
      if (at < next or other < next_partner) and @can_join(at, other) {
        any entry in entries { entry == @entry(at, other) }
      }
    }
  }
}

spec fn Ledger.is_entry_from(self, start: Int, entry: u32) -> Bool {
  entry % max_subsets < @count
    and @is_split_from(start, (u16(entry >> 16), @subsets[entry % max_subsets]))
}

// The entries are `base + k` for the bits k that were found, apart from those that are left.
spec fn lists_bits(entries: [u32], base: Int, found: u64, left: u64) -> Bool {
  (every entry in entries { has_bit(found, entry - base) }) and every k in 0..64 {
    if has_bit(left, k) {
      has_bit(found, k)
    } else {
      not has_bit(found, k) or any entry in entries { entry == base + k }
    }
  }
}

proof fn adds_a_group<blocks>(
  ledger: Ledger<blocks>,
  earlier: [u32],
  added: [u32],
  start: Int,
  partners_end: Int,
  at: Int,
  group: Size,
  found: u64,
) {
  require 0 <= start <= at < ledger.count
  require ledger.lists_splits(earlier, start, partners_end, at, group * 32)
  require lists_bits(added, ledger.entry(at, group * 32), found, 0)
  require every k in 0..64 {
    other = group * 32 + k
    if has_bit(found, k) {
      other < at and ledger.subsets[at] & ledger.subsets[other] == 0
    } else {
      k >= 32 or other >= partners_end or not ledger.can_join(at, other)
    }
  }

  claim ledger.lists_splits(earlier + added, start, partners_end, at, group * 32 + 32)
}
