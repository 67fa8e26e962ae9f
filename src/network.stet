// A network of segments. Only this module can make one, so whatever the solver does, a network
// that's reported is in one piece and is priced at what its segments cost.
import ./theory/pieces { connects, joins }
import ./trails { Place, Segment }

pub type Network {
  pub readonly start: Place,
  pub readonly segments: List<Segment>,
  pub readonly cost: Int,
}
  // Its cost is the exact sum of its segments, each counted once.
  claim @cost == @segments.sum(segment => Int(segment.cost))
  claim every i in 0..@segments.size { not @segments[..i].has(@segments[i]) }

  // It's in one piece: each segment is attached to the start, or to an earlier segment.
  claim every i in 0..@segments.size {
    visits(@start, @segments[..i], @segments[i].from)
      or visits(@start, @segments[..i], @segments[i].to)
  }

pub spec fn visits(start: Place, segments: [Segment], place: Place) -> Bool {
  place == start or any segment in segments { segment.from == place or segment.to == place }
}

// Grows a network from `start`, by taking in turn each segment of the route that leads from it to a
// new place. Returns none if that misses a site.
pub fn Network.along(start: Place, route: [Segment], sites: [Place]) -> Network? {
  claim if result is some(network) {
    every site in sites { visits(network.start, network.segments, site) }
  }

  claim if result is some(network) {
    every segment in network.segments { route.has(segment) }
  }

  var network = Network { start, segments: [], cost: 0 }
  for segment in route {
    if network.reaches(segment.from) != network.reaches(segment.to) {
      network.segments.push(segment)
      network.cost += segment.cost
    }
  }

  if sites.all(site => network.reaches(site)) { network } else { none }
}

fn Network.reaches(self, place: Place) -> Bool {
  claim result == visits(@start, @segments, place)

  place == @start or @segments.any(segment => segment.from == place or segment.to == place)
}

// Nobody is stranded: if a line is drawn around some places, and none of a network's segments
// crosses it, then all the places that the network visits are on the same side as its start.
pub proof fn no_line_divides(network: Network, inside: [Place], place: Place) {
  require every segment in network.segments { inside.has(segment.from) == inside.has(segment.to) }
  require visits(network.start, network.segments, place)

  claim inside.has(place) == inside.has(network.start)

  first_segments_stay(network, inside, network.segments.size)
}

// A network connects any of the places that it visits.
pub proof fn connects_what_it_visits(network: Network, sites: [Place]) {
  require every site in sites { visits(network.start, network.segments, site) }

  claim connects(network.segments, sites)

  pieces.ends_are_joined(network.segments)
  first_segments_are_joined(network, network.segments.size)
}

proof fn first_segments_are_joined(network: Network, count: Int) {
  require every segment in network.segments { joins(network.segments, segment.from, segment.to) }
  require 0 <= count <= network.segments.size

  claim every i in 0..count {
    joins(network.segments, network.segments[i].from, network.start)
  }

  if count > 0 { first_segments_are_joined(network, count - 1) }
}

proof fn first_segments_stay(network: Network, inside: [Place], count: Int) {
  require every segment in network.segments { inside.has(segment.from) == inside.has(segment.to) }
  require 0 <= count <= network.segments.size

  claim every i in 0..count {
    inside.has(network.segments[i].from) == inside.has(network.start)
  }

  if count > 0 { first_segments_stay(network, inside, count - 1) }
}
