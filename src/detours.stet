// What it costs to send each path of a network around a lost segment. The network that results
// still connects its sites, so that's an upper bound on what the loss adds to the hand's cost.
import ./atlas { Atlas, Block, Path }
import ./networks { Networks }

pub type Detours { blocks: Size, extras: List<Block<u16>> }

// The loss mustn't cut the map.
pub simd fn Detours.new(before: Atlas, after: Atlas) -> Detours {
  var extras = copy after.distances
  for i, edit block in extras {
    for k in 0..64 { block[k] -= before.distances[i][k] }
  }

  Detours { blocks: before.blocks, extras }
}

inline fn Detours.extra(self, path: Path) -> u16 {
  @extras[Size(path.from) * @blocks + path.to / 64][path.to % 64]
}

// Returns the extra cost of each network.
pub fn Detours.extras_of(self, networks: Networks) -> List<Int> {
  // A running total needs no branch at the end of each network.
  var totals = List.filled(networks.paths.size + 1, 0), total = 0
  for i, path in networks.paths {
    total += @extra(path)
    totals[i + 1] = total
  }

  List.filled_by(networks.costs.size, i => totals[networks.ends[i + 1]] - totals[networks.ends[i]])
}

// How many networks use each path. It gives their extra cost in all, without a pass over them.
pub type Traffic { places: Size, counts: List<u32> }

pub fn Traffic.new(places: Size) -> Traffic {
  Traffic { places, counts: List.filled(places * places, u32(0)) }
}

pub fn Traffic.count(edit self, networks: Networks) {
  edit counts = @counts[..]
  for path in networks.paths { counts[Size(path.from) * @places + path.to] += 1 }
}

pub fn Traffic.add(edit self, other: Traffic) {
  for i, count in other.counts { @counts[i] += count }
}

pub fn Traffic.total_extra(self, detours: Detours) -> Int {
  var total = 0
  for from in 0..@places {
    for to, count in @counts.chunk(from, @places) {
      total += Int(count) * detours.extra(Path { from: u8(from), to: u8(to) })
    }
  }

  total
}
