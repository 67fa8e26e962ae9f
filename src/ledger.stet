// Keeps track of the subsets that a hand's table has in use, and finds the pairs of them that can
// be joined. Its size is fixed, so that the hot loops reach all of it through one pointer.
import masks
import ./lineup { max_sites }

// A board's hand uses some 40 subsets and 60 splits. It takes a map like a star to fill these.
const max_subsets = 2048
const max_per_level = 512
const max_splits = 8192

// The ledger is full, so the hand needs the plain table.
pub data Crowded {}

// A bitmask of a lineup's sites.
pub type Subset = u16

// Subsets are stored in groups of 32, a lane each. A subset's reach has a bit for each place where
// it may be joined to another, and is cut into 32-bit pieces.
type Group<blocks> { reaches: [[u32; 32]; 2 * blocks], subsets: [Subset; 32] }

pub type Ledger<blocks> {
  groups: [Group<blocks>; max_subsets / 32],

  // A level is a number of sites. These subsets have a split, and wait for their level's turn.
  waiting: [[Subset; max_per_level]; max_sites + 1],
  waiting_counts: [u32; max_sites + 1],

  // The subsets whose rows are finished, by level.
  subsets: [Subset; max_subsets],

  // A split has one part in its high half, and the other's position in `subsets` in its low half.
  // Each links to the previous split of the same subset. Number 0 isn't used, and ends the chain.
  splits: [u32; max_splits + 4],
  previous_splits: [u16; max_splits],
  pub readonly count: Size,
  pub readonly split_count: Int,
}

pub fn Ledger.new() -> Box<Ledger<blocks>> {
  Box.of(Ledger {
    groups: [Group { reaches: [[0; 32]; 2 * blocks], subsets: [0; 32] }; max_subsets / 32],
    waiting: [[0; max_per_level]; max_sites + 1],
    waiting_counts: [0; max_sites + 1],
    subsets: [0; max_subsets],
    splits: [0; max_splits + 4],
    previous_splits: [0; max_splits],
    count: 0,
    split_count: 1,
  })
}

pub inline fn Ledger.finished(self) -> [Subset] { @subsets[..@count] }

// Begins a hand, with its single sites waiting.
pub inline fn Ledger.restart(edit self, bits: Size) {
  @count = 0
  @split_count = 1
  @waiting_counts = [0; max_sites + 1]
  @waiting_counts[1] = u32(bits)
  for bit in 0..max_sites { @waiting[1][bit] = u16(1) << bit }
}

// Has `finish` work out the row of each subset that waits at the level, and return its reach.
pub inline fn Ledger.finish_level(edit self, level: Size, finish: fn(Subset) -> [u64; blocks]) {
  start = @count
  arrivals = Size(@waiting_counts[level])
  if start + arrivals > max_subsets { fail Crowded {} }
  for i in 0..arrivals {
    subset = @waiting[level][i]
    reach = finish(subset)
    at = start + i
    @subsets[at] = subset
    edit group = @groups[at / 32]
    group.subsets[at % 32] = subset
    for block in 0..blocks {
      group.reaches[2 * block][at % 32] = u32.wrap(reach[block])
      group.reaches[2 * block + 1][at % 32] = u32(reach[block] >> 32)
    }
  }

  @count = start + arrivals
}

// Pairs each subset from `start` on with every earlier one that shares a place with it, but no
// site. None at or after `partners_end` is small enough.
pub inline fn Ledger.find_splits(edit self, start: Size, partners_end: Size) {
  require @count <= max_subsets

  var count = @split_count
  for at in start..@count {
    end = min(at, partners_end)
    var group: Size = 0
    while group * 32 < end {
      var found = u64(@partners(at, group)) & ((u64(1) << min(end - group * 32, 32)) - 1)
      var next = count
      count += found.count_ones()
      split = (Int(@subsets[at]) << 16) + group * 32

      // Writing four at a time saves a branch that's hard to predict. The spare ones don't count.
      while next < max_splits {
        for i in 0..4 {
          @splits[next + i] = u32.wrap(split + masks.first_set_bit(found))
          found = masks.clear_first_set_bit(found)
        }

        next += 4
        if found == 0 { break }
      }

      group += 1
    }
  }

  if count > max_splits { fail Crowded {} }
  @split_count = count
}

inline fn Ledger.partners(self, at: Size, group: Size) -> u32 {
  var shared = [u32(0); 32]
  for piece in 0..2 * blocks {
    reach = @groups[at / 32].reaches[piece][at % 32]
    for k in 0..32 { shared[k] |= @groups[group].reaches[piece][k] & reach }
  }

  subset = @subsets[at]
  masks.bitmask_x32(k => shared[k] != 0)
    & masks.bitmask_x32(k => @groups[group].subsets[k] & subset == 0)
}

pub inline fn Ledger.parts(self, split: Size) -> (Subset, Subset) {
  (u16(@splits[split] >> 16), @subsets[@splits[split] % max_subsets])
}

pub inline fn Ledger.previous_split(self, split: Size) -> Size { Size(@previous_splits[split]) }

// Links a split to the previous one of the same subset. If it's the first, the subset starts to
// wait.
pub inline fn Ledger.link(edit self, split: Size, whole: Subset, previous: u16) {
  @previous_splits[split] = previous
  level = whole.count_ones()
  count = @waiting_counts[level]
  if count >= max_per_level { fail Crowded {} }
  @waiting[level][count] = whole
  @waiting_counts[level] = count + u32(Int(previous == 0))
}
