// A hand's sites in the order of their bits, and a quick ceiling on what any subset of them costs.
import ./atlas { Atlas, Block, max_places, unreachable }
import ./game { Card }
import ./rows { Cell }
import ./trails { Place }

// A subset has to fit in 16 bits.
pub const max_sites = 16

// The sites are in the order that Prim's method joins them, starting from the last. `links[i]` is
// what site i cost to join, which is infinite for the last. The use of that order is that a plain
// chain with these links has the same bottleneck between any two sites as their spanning tree has.
pub data Lineup { size: Size, sites: [u8; max_sites], links: [u16; max_sites] }

// The most central site goes last. It's the root, and subsets that grow toward it stay small.
pub fn Lineup.new(atlas: Atlas, places: [Place]) -> Lineup {
  require 2 <= places.size <= max_sites

  var sites = [u8(0); max_sites], links = [unreachable; max_sites]
  var central = Int.max_value()
  for i, place in places {
    sites[i] = u8(place)
    distances = atlas.distances_from(place)
    var squares = 0
    for other in places { squares += Int(distances[other]) * distances[other] }
    central = min(central, squares * max_sites + i)
  }

  sites.swap(central % max_sites, places.size - 1)
  for joined in reverse 1..places.size {
    distances = atlas.distances_from(Size(sites[joined]))
    var nearest = Int.max_value()
    for i in 0..joined {
      links[i] = min(links[i], distances[sites[i]])
      nearest = min(nearest, Int(links[i]) * max_sites + i)
    }

    sites.swap(nearest % max_sites, joined - 1)
    links.swap(nearest % max_sites, joined - 1)
  }

  Lineup { size: places.size, sites, links }
}

pub fn Lineup.of_hand(atlas: Atlas, deck: [Card], hand: [Size]) -> Lineup {
  var places = [Place(0); max_sites + 1], count = 0, is_seen = [false; max_places]
  for card in hand {
    for site in deck[card].sites {
      places[count] = site
      count += Int(not is_seen[site])
      is_seen[site] = true
    }
  }

  Lineup.new(atlas, places[..count])
}

pub inline fn Lineup.root(self) -> u8 { @sites[@size - 1] }

pub fn Lineup.places(self) -> List<Place> { @sites[..@size].map(site => Size(site)) }

// Works out, for each subset of the first `bits` sites, the least that it costs to tie its sites to
// the others by paths that only run from site to site. The chain makes that easy: each run of the
// subset's sites needs all of the links that touch it, apart from the dearest.
//
// Both lists are indexed by bitmask, and `dearest` is only scratch space. A ceiling stops just
// short of infinity, so that no infinite cell is under it.
pub inline fn Lineup.fill_ceilings<T: Cell>(
  self,
  bits: Size,
  edit ceilings: [Block<T>],
  edit dearest: [Block<T>],
) {
  var paid = [T.from_cost(0); 64], held = [T.infinity(); 64]
  for bit in 0..6 {
    link = T.capped(@links[bit])
    for k in 0..64 {
      open = if (k >> bit) & 1 == 1 { held[k] } else { T.from_cost(0) }
      paid[k] = paid[k].plus(min(open, link))
      held[k] = max(open, link)
    }
  }

  ceilings[0] = paid
  dearest[0] = held
  for bit in 6..bits {
    link = T.capped(@links[bit])
    half = 1 << (bit - 6)
    for block in 0..half {
      paid = ceilings[block]
      held = dearest[block]
      for k in 0..64 {
        paid[k] = paid[k].plus(min(held[k], link))
        held[k] = max(held[k], link)
      }

      ceilings[half + block] = paid
      dearest[half + block] = held
      dearest[block] = [link; 64]
    }
  }

  for edit block in ceilings[..(1 << bits).ceil_div(64)] {
    for k in 0..64 { block[k] = min(block[k], T.largest()) }
  }
}
