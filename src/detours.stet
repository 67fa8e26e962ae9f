// What it costs to send each path of a network around a lost segment. The network that results
// still connects its sites, so that's an upper bound on what the loss adds to the hand's cost.
import ./atlas { Atlas, max_places }
import ./networks { Networks }

pub type Detours { extras: List<[u16; max_places]> }

// The loss mustn't cut the map, here or below.
pub simd fn Detours.new(before: Atlas, after: Atlas) -> Detours {
  var extras = List.filled(before.trails.place_count, [u16(0); max_places])
  for from, edit row in extras {
    shorter = before.distances_from(from)
    for to, longer in after.distances_from(from) { row[to] = longer - shorter[to] }
  }

  Detours { extras }
}

// Returns the extra cost of each network.
pub fn Detours.extras_of(self, networks: Networks) -> List<Int> {
  // A running total needs no branch at the end of each network.
  var totals = List.filled(networks.paths.size + 1, 0), total = 0
  for i, path in networks.paths {
    total += @extras[path.from][path.to]
    totals[i + 1] = total
  }

  List.filled_by(networks.costs.size, i => totals[networks.ends[i + 1]] - totals[networks.ends[i]])
}

// How many networks use each path. It gives their extra cost in all, without a pass over them.
pub type Traffic { places: Size, counts: List<u32> }

pub fn Traffic.new(places: Size) -> Traffic {
  Traffic { places, counts: List.filled(places * places, u32(0)) }
}

pub fn Traffic.count(edit self, networks: Networks) {
  edit counts = @counts[..]
  for path in networks.paths { counts[Size(path.from) * @places + path.to] += 1 }
}

pub fn Traffic.add(edit self, other: Traffic) {
  for i, count in other.counts { @counts[i] += count }
}

pub fn Traffic.total_extra(self, before: Atlas, after: Atlas) -> Int {
  var total = 0
  for from in 0..@places {
    (shorter, longer) = (before.distances_from(from), after.distances_from(from))
    for to, count in @counts.chunk(from, @places) {
      total += Int(count) * (longer[to] - shorter[to])
    }
  }

  total
}
