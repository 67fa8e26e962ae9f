// Keeps track of the subsets that a hand's table has in use, and finds the pairs of them that can
// be joined. Its size is fixed, so that the hot loops reach all of it through one pointer.
import masks
import ./lineup { max_lineup_size }
import ./theory/bitsets

part proofs/ledger

// A board's hand uses some 40 subsets and 60 splits. It takes a map like a star to fill these.
const max_subsets = 2048
const max_per_level = 512
const max_splits = 8192

// The ledger is full, so the hand needs the plain table.
pub data Crowded {}

// A bitmask of a lineup's sites.
pub type Subset = u16

// Subsets are stored in groups of 32, a lane each. A subset's reach has a bit for each place where
// it may be joined to another, and is cut into 32-bit words.
type Group<blocks> { reaches: [[u32; 32]; 2 * blocks], subsets: [Subset; 32] }

pub type Ledger<blocks> {
  groups: [Group<blocks>; max_subsets / 32],

  // A level is a number of sites. These subsets have a split, and wait for their level's turn.
  waiting: [[Subset; max_per_level]; max_lineup_size + 1],
  waiting_counts: [u32; max_lineup_size + 1],

  // The subsets whose rows are finished, by level.
  subsets: [Subset; max_subsets],

  // A split has one part in its high half, and the other's position in `subsets` in its low half.
  // Each links to the previous split of the same subset. Number 0 isn't used, and ends the chain.
  splits: [u32; max_splits + 4],
  previous_splits: [u16; max_splits],
  pub readonly count: Size,
  pub readonly split_count: Int,
}
  claim @count <= max_subsets and 1 <= @split_count <= max_splits
  claim every at in 0..@count { @groups[at / 32].subsets[at % 32] == @subsets[at] }
  claim every split in 1..@split_count { @splits[split] % max_subsets < @count }
  claim every count in @waiting_counts { count <= max_per_level }

// The subsets whose rows are finished.
pub spec fn Ledger.listed(self) -> [Subset] { @subsets[..@count] }

// The subsets that have waited at a level, whether or not they're finished since.
pub spec fn Ledger.arrivals(self, level: Int) -> [Subset] {
  if 0 <= level <= max_lineup_size { @waiting[level][..@waiting_counts[level]] } else { [] }
}

pub spec fn Ledger.reaches(self, at: Int, place: Int) -> Bool {
  0 <= at < @count
    and 0 <= place < 64 * blocks
    and has_bit32(@groups[at / 32].reaches[place / 32][at % 32], place % 32)
}

// The subsets at these positions share a place, but no site.
pub spec fn Ledger.can_join(self, at: Int, other: Int) -> Bool {
  0 <= other < at < @count
    and @subsets[at] & @subsets[other] == 0
    and any place in 0..64 * blocks { @reaches(at, place) and @reaches(other, place) }
}

pub spec fn Ledger.parts_of(self, split: Int) -> (Subset, Subset) {
  entry = @splits.get(split) else 0
  (u16(entry >> 16), @subsets[entry % max_subsets])
}

// The split shares out the subset's sites, or else it's the end of a chain.
pub spec fn Ledger.leads_to_parts(self, split: Int, subset: Size, linked: Int) -> Bool {
  (one, other) = @parts_of(split)
  split == 0 or (0 < split < linked and bitsets.splits(subset, one, other))
}

pub spec fn Ledger.previous_of(self, split: Int) -> Int { @previous_splits.get(split) else 0 }

pub spec fn Ledger.keeps_splits_of(self, earlier: Ledger<blocks>) -> Bool {
  every split in 1..earlier.split_count { @parts_of(split) == earlier.parts_of(split) }
}

// One part is a subset from `start` on, and the other is a finished one that shares no site with
// it.
pub spec fn Ledger.is_split_from(self, start: Int, parts: (Subset, Subset)) -> Bool {
  0 <= start <= @count
    and @listed()[start..].has(parts.0)
    and @listed().has(parts.1)
    and parts.0 & parts.1 == 0
}

// The splits from `first` on pair each subset from `start` on with all that it can be joined to
// before `partners_end`.
pub spec fn Ledger.pairs_up(self, start: Int, partners_end: Int, first: Int) -> Bool {
  first <= @split_count
    and (every split in first..@split_count { @is_split_from(start, @parts_of(split)) })
    and every at in start..@count {
      every other in 0..partners_end {
        if @can_join(at, other) {
          any split in first..@split_count { @parts_of(split) == (@listed()[at], @listed()[other]) }
        }
      }
    }
}

pub fn Ledger.new() -> Box<Ledger<blocks>> {
  claim result.value.count == 0

  Box.of(Ledger {
    groups: [Group { reaches: [[0; 32]; 2 * blocks], subsets: [0; 32] }; max_subsets / 32],
    waiting: [[0; max_per_level]; max_lineup_size + 1],
    waiting_counts: [0; max_lineup_size + 1],
    subsets: [0; max_subsets],
    splits: [0; max_splits + 4],
    previous_splits: [0; max_splits],
    count: 0,
    split_count: 1,
  })
}

pub inline fn Ledger.finished(self) -> [Subset] {
  claim result == @listed()

  @subsets[..@count]
}

// Begins a hand, with its single sites waiting.
pub inline fn Ledger.restart(edit self, bits: Size) {
  proved require bits <= max_lineup_size
  claim @count == 0 and @split_count == 1 and @arrivals(1).size == bits
  claim every bit, subset in @arrivals(1) { subset == 1 << bit }
  claim every level: Int { level == 1 or @arrivals(level).is_empty() }

  @count = 0
  @split_count = 1
  @waiting_counts = [0; max_lineup_size + 1]
  @waiting_counts[1] = u32(bits)
  for bit in 0..max_lineup_size { @waiting[1][bit] = u16(1) << bit }
}

// Returns the number of subsets that wait at the level, if there's room to finish them.
pub inline fn Ledger.open_level(self, level: Size) -> Size {
  claim if succeeds { result == @arrivals(level).size and @has_room(result) }

  arrivals = Size(@waiting_counts[level])
  if @count + arrivals > max_subsets { fail Crowded {} }
  arrivals
}

pub spec fn Ledger.has_room(self, more: Int) -> Bool { @count + more <= max_subsets }

pub inline fn Ledger.arrival(self, level: Size, i: Size) -> Subset {
  claim i >= @arrivals(level).size or result == @arrivals(level)[i]

  @waiting[level][i]
}

// Lists a subset whose row is finished, with its reach. The caller says where, which is quicker
// than reading the count back each time.
pub inline fn Ledger.finish(edit self, at: Size, subset: Subset, reach: [u64; blocks]) {
  proved require at == @count
  claim @listed() == (old self).listed() + [subset] and @keeps_splits_of(old self)
  claim every other in 0..@count {
    every place in 0..64 * blocks {
      @reaches(other, place)
        == if other == at {
          has_bit(reach[place / 64], place % 64)
        } else {
          (old self).reaches(other, place)
        }
    }
  }

  @subsets[at] = subset
  edit group = @groups[at / 32]
  group.subsets[at % 32] = subset
  spec before = group.reaches
  for block in 0..blocks {
    invariant every word in 0..2 * blocks {
      every lane in 0..32 {
        group.reaches[word][lane]
          == if lane == at % 32 and word < 2 * block {
            u32.wrap(reach[word / 2] >> (word % 2 * 32))
          } else {
            before[word][lane]
          }
      }
    }

    group.reaches[2 * block][at % 32] = u32.wrap(reach[block])
    group.reaches[2 * block + 1][at % 32] = u32(reach[block] >> 32)
  }

  @count = at + 1
}

// Pairs each subset from `start` on with every earlier one that shares a place with it, but no
// site. None at or after `partners_end` is small enough.
pub inline fn Ledger.find_splits(edit self, start: Size, partners_end: Size) {
  require @count <= max_subsets
  proved require start <= @count
  claim if succeeds {
    @pairs_up(start, partners_end, old @split_count) and @keeps_splits_of(old self)
  }

  var count = @split_count
  for at in start..@count {
    invariant count >= @split_count and @splits[..@split_count] == (old @splits)[..@split_count]
    invariant count > max_splits
      or (old self).lists_splits(@splits[@split_count..count], start, partners_end, at, 0)

    end = min(at, partners_end)
    var group: Size = 0
    while group * 32 < end {
      invariant count > max_splits
        or (old self).lists_splits(
          @splits[@split_count..count],
          start,
          partners_end,
          at,
          group * 32,
        )

      partners = @partners(at, group)
      found = u64(partners) & ((u64(1) << min(end - group * 32, 32)) - 1)
      prove every k in 0..64 {
        has_bit(found, k) == (has_bit32(partners, k) and group * 32 + k < end)
      }

      spec before = @splits
      write_splits(edit @splits, count, (Int(@subsets[at]) << 16) + group * 32, found)
      spec written = count
      count += found.count_ones()
      proof if count <= max_splits {
        adds_a_group(
          old self,
          before[@split_count..written],
          @splits[written..count],
          start,
          partners_end,
          at,
          group,
          found,
        )
      }

      group += 1
    }
  }

  if count > max_splits { fail Crowded {} }
  @split_count = count
}

// Writes `base + k` for each bit k that's `found`, from the position `first` on, if there's room.
inline fn write_splits(edit splits: [u32; max_splits + 4], first: Int, base: Int, found: u64) {
  spec end = first + found.count_ones()
  proved require first >= 0, 0 <= base < (1 << 32) - 64
  claim every at in 0..min(first, max_splits) { splits[at] == (old splits)[at] }
  claim end > max_splits or lists_bits(splits[first..end], base, found, 0)

  // Writing four at a time saves a branch that's hard to predict. The spare ones don't count.
  var left = found, next = first
  while next < max_splits {
    invariant next >= first and next + left.count_ones() == first + found.count_ones()
    invariant next > max_splits or lists_bits(splits[first..next], base, found, left)

    for i in 0..4 {
      spec written = min(next + i, first + found.count_ones())

      invariant written + left.count_ones() == first + found.count_ones()
      invariant lists_bits(splits[first..written], base, found, left)

      splits[next + i] = u32.wrap(base + masks.first_set_bit(left))
      prove left == 0 or masks.clear_first_set_bit(left).count_ones() == left.count_ones() - 1
      left = masks.clear_first_set_bit(left)
    }

    next += 4
    if left == 0 { break }
  }
}

// Returns a bit for each subset of the group that this one can be joined to.
inline fn Ledger.partners(self, at: Size, group: Size) -> u32 {
  proved require at < @count
  claim every k in 0..32 {
    other = group * 32 + k
    if other < at {
      if has_bit32(result, k) {
        @subsets[at] & @subsets[other] == 0
      } else {
        not @can_join(at, other)
      }
    }
  }

  var shared = [u32(0); 32]
  for word in 0..2 * blocks {
    invariant every k in 0..32 {
      every place in 0..word * 32 {
        if @reaches(at, place) and @reaches(group * 32 + k, place) { shared[k] != 0 }
      }
    }

    reach = @groups[at / 32].reaches[word][at % 32]
    for k in 0..32 { shared[k] |= @groups[group].reaches[word][k] & reach }
  }

  subset = @subsets[at]
  masks.bitmask_x32(k => shared[k] != 0)
    & masks.bitmask_x32(k => @groups[group].subsets[k] & subset == 0)
}

pub inline fn Ledger.parts(self, split: Size) -> (Subset, Subset) {
  claim result == @parts_of(split)

  (u16(@splits[split] >> 16), @subsets[@splits[split] % max_subsets])
}

pub inline fn Ledger.previous_split(self, split: Size) -> Size {
  claim result == @previous_of(split)

  Size(@previous_splits[split])
}

// Links a split to the previous one of the same subset. If it's the first, the subset starts to
// wait.
pub inline fn Ledger.link(edit self, split: Size, whole: Subset, previous: u16) {
  claim every other: Int {
    @previous_of(other)
      == if other == split { Int(previous) } else { (old self).previous_of(other) }
  }

  claim if succeeds {
    every level: Int {
      @arrivals(level)
        == (old self).arrivals(level)
          + if level == whole.count_ones() and previous == 0 { [whole] } else { [] }
    }
  }

  @previous_splits[split] = previous
  level = whole.count_ones()
  count = @waiting_counts[level]
  if count >= max_per_level { fail Crowded {} }
  @waiting[level][count] = whole
  @waiting_counts[level] = count + u32(Int(previous == 0))
}
