// What holds as a lineup and its ceilings are worked out.
part of lineup

// The link is the cheapest path from the site to those that are `joined`, if there are any.
spec fn is_nearest(trails: Trails, joined: [u8], site: u8, link: Int) -> Bool {
  (every other in joined { link <= shortest(trails, other, site) })
    and if joined.is_empty() {
      link == unreachable
    } else {
      any other in joined { link == shortest(trails, other, site) }
    }
}

spec fn has_seen(is_seen: [Bool], places: [Place]) -> Bool {
  are_different(places) and every place, is_listed in is_seen { is_listed == places.has(place) }
}

// A block's cells have been through the first `count` links.
spec fn is_folded<T: Cell>(
  paid: Block<T>,
  held: Block<T>,
  line: Lineup,
  block: Int,
  count: Int,
) -> Bool {
  0 <= block < 1024
    and every k in 0..64 { follows<T>(paid[k], held[k], line, block * 64 + k, count) }
}

spec fn follows<T: Cell>(paid: T, held: T, line: Lineup, subset: Size, count: Int) -> Bool {
  paid.exact() == min(chain.paid(line, subset, count), Int(cap<T>()))
    and held.exact() == min(chain.held(line, subset, count), Int(cap<T>()))
}

proof fn differs_by_one_bit(line: Lineup, block: Int, bit: Int) {
  require 6 <= bit < max_lineup_size, 0 <= block < 1 << (bit - 6)

  claim every k in 0..64 {
    (low, high) = (block * 64 + k, ((1 << (bit - 6)) + block) * 64 + k)
    not holds(low, bit)
      and holds(high, bit)
      and chain.paid(line, low, bit) == chain.paid(line, high, bit)
      and chain.held(line, low, bit) == chain.held(line, high, bit)
  } by {
    low = block * 64 + k
    prove low < 1 << bit and ((1 << (bit - 6)) + block) * 64 + k == low | (1 << bit)
    bitsets.adds_a_bit(low, bit)
    chain.ignores_later_bits(line, low, low | (1 << bit), bit)
  }
}
