// Subsets of a list of sites, as bitmasks.
import ../trails { Place }

// A bitmask is a Size, so it has room for this many sites.
pub const max_bits = 56

pub spec fn holds(subset: Size, bit: Int) -> Bool {
  opaque
  0 <= bit < max_bits and (subset >> bit) & 1 == 1
}

pub spec fn has_several(subset: Size) -> Bool { subset != 0 and subset & (subset - 1) != 0 }

// The two parts share out the whole's sites, and each gets some.
pub spec fn splits(whole: Size, one: Size, other: Size) -> Bool {
  one != 0 and other != 0 and one & other == 0 and one | other == whole
}

pub spec fn members(sites: [Place], subset: Size) -> [Place] {
  opaque

  claim every bit in 0..sites.size {
    if holds(subset, bit) { result.has(sites[bit]) }
  }

  claim every site in result {
    any bit in 0..sites.size { holds(subset, bit) and sites[bit] == site }
  }

  last = sites.last() else return []
  members(sites[..sites.size - 1], subset) + if holds(subset, sites.size - 1) { [last] } else { [] }
}

// The sites that aren't in the subset.
pub spec fn outsiders(sites: [Place], subset: Size) -> [Place] {
  opaque

  claim every bit in 0..sites.size { holds(subset, bit) or result.has(sites[bit]) }
  claim every site in result {
    any bit in 0..sites.size { not holds(subset, bit) and sites[bit] == site }
  }

  last = sites.last() else return []
  outsiders(sites[..sites.size - 1], subset)
    + if holds(subset, sites.size - 1) { [] } else { [last] }
}

// Those of the subset's first `count` bits that are wanted.
pub spec fn picked(subset: Size, count: Int, is_wanted: fn(Int) -> Bool) -> Size {
  opaque

  require 0 <= count <= max_bits

  claim result & subset == result and result < 1 << max_bits
  claim every bit in 0..max_bits {
    holds(result, bit) == (bit < count and holds(subset, bit) and is_wanted(bit))
  }

  if count == 0 {
    proof empty_holds_nothing()
    return 0
  }

  earlier = picked(subset, count - 1, is_wanted)
  if not holds(subset, count - 1) or not is_wanted(count - 1) { return earlier }

  proof adds_a_bit(earlier, count - 1)
  proof unfold holds(subset, count - 1)
  earlier | (1 << (count - 1))
}

pub proof fn empty_holds_nothing() {
  claim every bit: Int { not holds(0, bit) }
}

pub proof fn full_holds_every_bit(count: Int) {
  require 0 <= count <= max_bits

  claim every bit in 0..max_bits { holds((1 << count) - 1, bit) == (bit < count) }
}

pub proof fn adds_a_bit(subset: Size, added: Int) {
  require subset < 1 << max_bits, 0 <= added < max_bits

  claim 0 <= subset | (1 << added) < 1 << max_bits
  claim every bit in 0..max_bits {
    holds(subset | (1 << added), bit) == (holds(subset, bit) or bit == added)
  }
}

pub proof fn stays_small(subset: Size, added: Int, count: Int) {
  require 0 <= added < count <= max_bits, subset < 1 << count

  claim 0 < subset | (1 << added) < 1 << count
}

pub proof fn holds_one_bit(only: Int) {
  require 0 <= only < max_bits

  claim every bit in 0..max_bits { holds(1 << only, bit) == (bit == only) }
}

pub proof fn parts_share_the_bits(whole: Size, one: Size, other: Size) {
  require splits(whole, one, other)

  claim one < whole and other < whole and whole ^ one == other and has_several(whole)
  claim every bit in 0..max_bits {
    holds(whole, bit) == (holds(one, bit) or holds(other, bit))
      and not (holds(one, bit) and holds(other, bit))
  }
}

pub proof fn small_has_no_high_bits(subset: Size, count: Int) {
  require 0 <= count <= max_bits, subset < 1 << count

  claim every bit in count..max_bits { not holds(subset, bit) }
}

// The number of sites in a subset of at most 16.
pub spec fn level(subset: Size) -> Int {
  opaque

  claim 0 <= result <= 16

  u16.wrap(subset).count_ones()
}

pub proof fn level_counts_sites(subset: Size) {
  require subset < 1 << 16

  claim level(subset) == u16(subset).count_ones()
  claim (level(subset) == 0) == (subset == 0) and (level(subset) > 1) == has_several(subset)
}

pub proof fn levels_add_up(whole: Size, one: Size, other: Size) {
  require whole < 1 << 16, splits(whole, one, other)

  claim level(whole) == level(one) + level(other) and level(one) > 0 and level(other) > 0
}

pub proof fn level_is_at_most(subset: Size, count: Int) {
  require 0 <= count <= 16, subset < 1 << count

  claim level(subset) <= count
}
