// A hand's sites in the order of their bits, and a quick ceiling on what any subset of them costs.
import ./atlas { Atlas, Block, max_places, shortest, unreachable }
import ./game { Card }
import ./hands { sites_on }
import ./rows { Cell, cap }
import ./theory/bitsets { holds }
import ./theory/chain
import ./theory/cheapest { same_sites }
import ./trails { Place, Trails }

part proofs/lineup

// The most sites that the pruned table takes, since its subsets have to fit in 16 bits.
pub const max_lineup_size = 16

// The sites are in the order that Prim's method joins them, starting from the last. `links[i]` is
// what site i cost to join, which is infinite for the last. The use of that order is that a plain
// chain with these links has the same bottleneck between any two sites as their spanning tree has.
pub data Lineup { size: Size, sites: [u8; max_lineup_size], links: [u16; max_lineup_size] }

// The sites that are in use, as places.
pub spec fn Lineup.listed(self) -> [Place] {
  opaque

  claim result.size == min(@size, max_lineup_size)
  claim every i in 0..result.size { result[i] == @sites[i] }

  @sites[..min(@size, max_lineup_size)].map(site => Size(site))
}

pub spec fn Lineup.link(self, at: Int) -> Int { @links.get(at) else unreachable }

// Its sites are different places on the map, in the order of Prim's method.
pub spec fn Lineup.is_on(self, trails: Trails) -> Bool {
  2 <= @size <= max_lineup_size
    and are_different(@sites[..@size])
    and (every i in 0..@size { @sites[i] < trails.place_count })
    and (every i in 0..@size - 1 { is_link(trails, @sites[..@size], i, @links[i]) })
    and @links[@size - 1] == unreachable
}

pub spec fn are_different<T: Exact>(sites: [T]) -> Bool {
  every j in 0..sites.size {
    every i in 0..j { not identical(sites[i], sites[j]) }
  }
}

// The link is a path from its site to a later one, and is the cheapest way across that gap.
pub spec fn is_link(trails: Trails, sites: [u8], at: Int, link: Int) -> Bool {
  0 <= at < sites.size
    and (any later in at + 1..sites.size { link == shortest(trails, sites[later], sites[at]) })
    and every later in at + 1..sites.size {
      every earlier in 0..at + 1 { link <= shortest(trails, sites[later], sites[earlier]) }
    }
}

// The most central site goes last. It's the root, and subsets that grow toward it stay small.
pub fn Lineup.new(atlas: Atlas, places: [Place]) -> Lineup {
  require 2 <= places.size <= max_lineup_size
  proved require are_different(places)
  claim result.is_on(atlas.trails) and same_sites(result.listed(), places)

  spec trails = atlas.trails
  spec size = places.size
  var sites = [u8(0); max_lineup_size], links = [unreachable; max_lineup_size]
  var central = Int.max_value()
  for i, place in places {
    invariant every j in 0..i { sites[j] == places[j] and places[j] < trails.place_count }
    invariant if i == 0 {
      central == Int.max_value()
    } else {
      central >= 0 and central % max_lineup_size < i
    }

    sites[i] = u8(place)
    distances = atlas.distances_from(place)
    var squares = 0
    for other in places { squares += Int(distances[other]) * distances[other] }

    central = min(central, squares * max_lineup_size + i)
  }

  spec given = sites[..size]
  sites.swap(central % max_lineup_size, places.size - 1)
  for joined in reverse 1..places.size {
    invariant is_permutation(sites[..size], given) and links[size - 1] == unreachable
    invariant every i in 0..joined - 1 {
      is_nearest(trails, sites[joined..size], sites[i], links[i])
    }

    invariant every i in joined - 1..size - 1 { is_link(trails, sites[..size], i, links[i]) }

    distances = atlas.distances_from(Size(sites[joined]))
    var nearest = Int.max_value()
    spec before = links
    for i in 0..joined {
      invariant every j in i..max_lineup_size { links[j] == before[j] }
      invariant every j in 0..i { is_nearest(trails, sites[joined..size], sites[j], links[j]) }
      invariant if i == 0 {
        nearest == Int.max_value()
      } else {
        nearest >= 0
          and nearest % max_lineup_size < i
          and links[nearest % max_lineup_size] == nearest / max_lineup_size
      }

      invariant every j in 0..i { nearest / max_lineup_size <= links[j] }

      links[i] = min(links[i], distances[sites[i]])
      nearest = min(nearest, Int(links[i]) * max_lineup_size + i)
    }

    sites.swap(nearest % max_lineup_size, joined - 1)
    links.swap(nearest % max_lineup_size, joined - 1)
  }

  Lineup { size: places.size, sites, links }
}

// Returns none if the hand has too many sites.
pub fn Lineup.of_hand(atlas: Atlas, deck: [Card], hand: [Size]) -> Lineup? {
  // Its sites are those on the hand's cards, with none left out and none added.
  claim if result is some(line) {
    line.is_on(atlas.trails) and same_sites(line.listed(), sites_on(deck, hand))
  }

  var places = [Place(0); max_lineup_size + 1], count = 0, is_seen = [false; max_places]
  for at, card in hand {
    invariant 0 <= count <= places.size and has_seen(is_seen, places[..count])

    for i, site in deck[card].sites {
      invariant same_sites(places[..count], sites_on(deck, hand[..at]) + deck[card].sites[..i])

      places[count] = site
      count += Int(not is_seen[site])
      is_seen[site] = true
      if count > max_lineup_size { return none }
    }
  }

  Lineup.new(atlas, places[..count])
}

pub inline fn Lineup.root(self) -> u8 { @sites[@size - 1] }

pub fn Lineup.places(self) -> List<Place> {
  claim result == @listed()

  @sites[..@size].map(site => Size(site))
}

// Works out, for each subset of the first `bits` sites, the least that it costs to tie its sites to
// the others by paths that only run from site to site. The chain makes that easy: each run of the
// subset's sites needs all of the links that touch it, apart from the dearest.
//
// Both lists are indexed by bitmask, and `dearest` is only scratch space. A ceiling stops just
// short of infinity, so that no infinite cell is under it.
pub inline fn Lineup.fill_ceilings<T: Cell>(
  self,
  bits: Size,
  edit ceilings: [Block<T>],
  edit dearest: [Block<T>],
) {
  proved require bits <= max_lineup_size, cap<T>() <= unreachable
  claim are_ceilings<T>(ceilings, self, bits)

  var paid = [T.from_cost(0); 64], held = [T.infinity(); 64]
  for bit in 0..6 {
    invariant is_folded<T>(paid, held, self, 0, bit)

    link = T.capped(@links[bit])
    for k in 0..64 {
      invariant every j in 0..64 {
        follows<T>(paid[j], held[j], self, j, if j < k { bit + 1 } else { bit })
      }

      open = if (k >> bit) & 1 == 1 { held[k] } else { T.from_cost(0) }
      paid[k] = paid[k].plus(min(open, link))
      held[k] = max(open, link)
    }
  }

  ceilings[0] = paid
  dearest[0] = held
  spec var folded = 6
  for bit in 6..bits {
    invariant 1 << (bit - 6) <= min(ceilings.size, dearest.size)
      and every block in 0..1 << (bit - 6) {
        is_folded<T>(ceilings[block], dearest[block], self, block, bit)
      }

    link = T.capped(@links[bit])
    half = 1 << (bit - 6)
    for block in 0..half {
      invariant half + block <= min(ceilings.size, dearest.size) and every at in 0..half + block {
        is_folded<T>(
          ceilings[at],
          dearest[at],
          self,
          at,
          if block <= at < half { bit } else { bit + 1 },
        )
      }

      proof differs_by_one_bit(self, block, bit)
      paid = ceilings[block]
      held = dearest[block]
      for k in 0..64 {
        paid[k] = paid[k].plus(min(held[k], link))
        held[k] = max(held[k], link)
      }

      prove is_folded<T>(paid, held, self, half + block, bit + 1)
      ceilings[half + block] = paid
      dearest[half + block] = held
      dearest[block] = [link; 64]
    }

    spec folded += 1
  }

  prove every subset in 0..1 << bits {
    ceilings[subset / 64][subset % 64].exact() == min(chain.ceiling(self, subset), Int(cap<T>()))
  } by {
    chain.later_links_are_free(self, subset, bits, folded)
    chain.later_links_are_free(self, subset, bits, max_lineup_size)
  }

  spec uncapped = ceilings
  for at, edit block in ceilings[..(1 << bits).ceil_div(64)] {
    invariant ceilings.size == uncapped.size and every i in 0..ceilings.size {
      every k in 0..64 {
        ceilings[i][k] == if i < at { min(uncapped[i][k], T.largest()) } else { uncapped[i][k] }
      }
    }

    for k in 0..64 {
      invariant every j in 0..64 {
        block[j] == if j < k { min(uncapped[at][j], T.largest()) } else { uncapped[at][j] }
      }

      block[k] = min(block[k], T.largest())
    }
  }
}

pub spec fn are_ceilings<T: Cell>(ceilings: [Block<T>], line: Lineup, bits: Size) -> Bool {
  bits <= max_lineup_size and 1 << bits <= ceilings.size * 64 and every subset in 0..1 << bits {
    ceilings[subset / 64][subset % 64].exact() == min(chain.ceiling(line, subset), cap<T>() - 1)
  }
}
