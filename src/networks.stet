// A cheapest network for each of a list of hands, as paths that meet at their ends. These are never
// printed, so unlike a Network they list no segments.
import ./atlas { Atlas, Path, shortest, unreachable }
import ./theory/capped { capped_price }
import ./theory/cheapest { price }
import ./theory/paths { are_on_map, is_network, length, ties }
import ./theory/pieces { joins }
import ./trails { Place, Segment, Trails }

part proofs/networks

// The paths of hand i are `paths[ends[i]..ends[i + 1]]`.
pub type Networks {
  pub readonly costs: List<u16>,
  pub readonly paths: List<Path>,
  pub readonly ends: List<u32>,
}
  claim @ends.size == @costs.size + 1 and @ends[@costs.size] == @paths.size
  claim every hand in 0..@costs.size { @ends[hand] <= @ends[hand + 1] <= @paths.size }

pub spec fn Networks.paths_at(self, hand: Int) -> [Path] {
  if 0 <= hand < @costs.size { @paths[@ends[hand]..@ends[hand + 1]] } else { [] }
}

// The hand's paths reach all of the sites, their costs add up to the hand's, and no network is
// cheaper.
pub spec fn Networks.is_cheapest(self, hand: Int, trails: Trails, sites: [Place]) -> Bool {
  0 <= hand < @costs.size
    and is_network(trails, @paths_at(hand), sites, @costs[hand])
    and price(trails, sites) == Int(@costs[hand])
}

// These are the earlier networks, and one more.
pub spec fn Networks.follow(self, earlier: Networks) -> Bool {
  @costs.size == earlier.costs.size + 1 and every hand, cost in earlier.costs {
    @costs[hand] == cost and @paths_at(hand) == earlier.paths_at(hand)
  }
}

pub fn Networks.new() -> Networks {
  claim result.costs.is_empty()

  Networks { costs: [], paths: [], ends: [0] }
}

pub inline fn Networks.add(edit self, cost: u16, paths: [Path]) {
  claim @follow(old self) and @costs.last() == cost and @paths_at(@costs.size - 1) == paths

  @costs.push(cost)
  @paths.extend(paths)
  @ends.push(u32(@paths.size))
}

// Gives back spare room, for networks that will be kept.
pub fn Networks.shrink(edit self) {
  claim identical(self, old self)

  @paths.shrink_to_fit()
  @ends.shrink_to_fit()
}

pub inline fn Networks.paths_of(self, hand: Size) -> [Path] {
  claim hand < @costs.size and result == @paths_at(hand)

  @paths[Size(@ends[hand])..Size(@ends[hand + 1])]
}

// Adds a site to a network by a path to its nearest place, and returns the cost of that. The path
// that it meets is cut in two there, so that either part can be rerouted without stranding the
// site.
pub fn attach(
  map: Atlas,
  edit paths: List<Path>,
  site: Place,
  sites: ProofOnly<List<Place>>,
) -> u16 {
  spec cost = length(map.trails, old paths)
  proved require is_network(map.trails, paths, sites, cost), cost < unreachable
  claim is_network(map.trails, paths, sites + [site], cost + result)

  // Most sites are on the way already, and those need no walk along the paths.
  distances = map.distances_from(site)
  passing = paths.find_where(path => {
    (from, to) = (Size(path.from), Size(path.to))
    Int(distances[from]) + distances[to] == map.distance(from, to)
  })

  (gap, position, place) = if passing is some(at) {
    (u16(0), at, site)
  } else {
    nearest(map, paths, site)
  }

  met = paths[position]
  proof capped.goes_both_ways(map.trails, site, met.from, unreachable)
  if place != met.from and place != met.to {
    paths[position].to = u8(place)
    paths.push(Path { from: u8(place), to: met.to })
  }

  proof cuts_a_path(map.trails, old paths, paths, position, place, sites)
  spec cut = paths
  if place != site { paths.push(Path { from: u8(place), to: u8(site) }) }
  proof adds_a_spur(map.trails, cut, paths, place, site, sites)
  gap
}

// Returns the distance to the nearest place on the paths, its path's position, and that place.
fn nearest(map: Atlas, paths: [Path], site: Place) -> (u16, Size, Place) {
  require paths.size <= 1 << 24
  proved require are_on_map(map.trails, paths), length(map.trails, paths) < unreachable
  claim is_way_in(map.trails, paths, site, result.0, result.1, result.2)

  // The three are packed in one number, so that choosing the least needs no branch.
  var least = Int.max_value()
  distances = map.distances_from(site)
  for position, path in paths {
    invariant least == Int.max_value()
      or is_way_in(map.trails, paths, site, least >> 32, (least >> 8) % (1 << 24), least % 256)

    proof capped.one_place_is_free(map.trails, [path.from, path.from], path.from, unreachable)
    map.each_place(path, place => {
      invariant least == Int.max_value()
        or is_way_in(map.trails, paths, site, least >> 32, (least >> 8) % (1 << 24), least % 256)

      proof steps_stay_between(map.trails, path, place)
      least = min(least, (Int(distances[place]) << 32) + (position << 8) + place)
    })
  }

  (u16(least >> 32), (least >> 8) % (1 << 24), least % 256)
}

// Lists the places that a network's paths pass through.
pub inline fn list_places(
  map: Atlas,
  paths: [Path],
  edit places: List<Place>,
  sites: ProofOnly<List<Place>>,
) {
  spec cost = length(map.trails, paths)
  proved require is_network(map.trails, paths, sites, cost), cost < unreachable

  // They could all be sites, at no extra cost.
  claim capped_price(map.trails, sites + places, unreachable) <= cost

  places.clear()
  spec var route: [Segment] = []
  for i, path in paths {
    // Real segments pass through the places so far, and cost no more than their paths.
    invariant follows_paths(map.trails, route, paths[..i], places)

    spec earlier = places
    proof capped.one_place_is_free(map.trails, [path.from], path.from, unreachable)
    map.each_place(path, place => {
      proof walks_on(map.trails, path, places[earlier.size..], place)
      places.push(place)
    })

    spec walked = places[earlier.size..]
    proof follows_one_more(map.trails, route, paths[..i], earlier, path, walked)
    spec route += cheapest.cheapest_route(map.trails, walked)
  }

  proof connects_the_places(map.trails, route, paths, sites, places)
}
