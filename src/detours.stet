// What it costs to send each path of a network around a lost segment. The network that results
// still connects its sites, so that's an upper bound on what the loss adds to the hand's cost.
import ./atlas { Atlas, Path, max_places, shortest }
import ./networks { Networks }
import ./theory/paths { are_on_map, length }
import ./trails { Trails }

pub type Detours {
  pub readonly before: ProofOnly<Trails>,
  pub readonly after: ProofOnly<Trails>,
  extras: List<[u16; max_places]>,
}
  claim @extras.size == @before.place_count <= max_places
  claim every from, row in @extras { has_extras(row, @before, @after, from, @extras.size) }

spec fn has_extras(
  row: [u16; max_places],
  before: Trails,
  after: Trails,
  from: Size,
  count: Int,
) -> Bool {
  every to in 0..min(count, max_places) {
    row[to] == shortest(after, from, to) - shortest(before, from, to)
  }
}

// The loss mustn't cut the map, here or below.
pub simd fn Detours.new(before: Atlas, after: Atlas) -> Detours {
  proved require after.trails.place_count == before.trails.place_count
  claim result.before == before.trails and result.after == after.trails

  var extras = List.filled(before.trails.place_count, [u16(0); max_places])
  for from, edit row in extras {
    shorter = before.distances_from(from)
    for to, longer in after.distances_from(from) {
      invariant has_extras(row, before.trails, after.trails, from, to)

      row[to] = longer - shorter[to]
    }
  }

  Detours { before: proof_only(before.trails), after: proof_only(after.trails), extras }
}

// Returns the extra cost of each network.
pub fn Detours.extras_of(self, networks: Networks) -> List<Int> {
  claim result.size == networks.costs.size and every i, extra in result {
    own = networks.paths_at(i)
    not are_on_map(@before, own) or extra == length(@after, own) - length(@before, own)
  }

  // A running total needs no branch at the end of each network.
  var totals = List.filled(networks.paths.size + 1, 0), total = 0
  for i, path in networks.paths {
    invariant total == @sum_over(networks.paths[..i])
    invariant every done in 0..i + 1 { totals[done] == @sum_over(networks.paths[..done]) }

    total += @extras[path.from][path.to]
    totals[i + 1] = total
  }

  prove every i in 0..networks.costs.size {
    own = networks.paths_at(i)
    not are_on_map(@before, own)
      or totals[networks.ends[i + 1]] - totals[networks.ends[i]]
        == length(@after, own) - length(@before, own)
  } by {
    sums_the_detours(self, networks.paths_at(i))
  }

  List.filled_by(networks.costs.size, i => totals[networks.ends[i + 1]] - totals[networks.ends[i]])
}

spec fn Detours.sum_over(self, paths: [Path]) -> Int {
  paths.sum(path => if path.from < @extras.size { Int(@extras[path.from][path.to]) } else { 0 })
}

proof fn sums_the_detours(detours: Detours, paths: [Path]) {
  require are_on_map(detours.before, paths)

  claim detours.sum_over(paths) == length(detours.after, paths) - length(detours.before, paths)

  if paths.size > 0 { sums_the_detours(detours, paths[..paths.size - 1]) }
}

// How many networks use each path. It gives their extra cost in all, without a pass over them.
pub type Traffic { places: Size, counts: List<u32> }

pub fn Traffic.new(places: Size) -> Traffic {
  Traffic { places, counts: List.filled(places * places, u32(0)) }
}

pub fn Traffic.count(edit self, networks: Networks) {
  edit counts = @counts[..]
  for path in networks.paths { counts[Size(path.from) * @places + path.to] += 1 }
}

pub fn Traffic.add(edit self, other: Traffic) {
  for i, count in other.counts { @counts[i] += count }
}

pub fn Traffic.total_extra(self, before: Atlas, after: Atlas) -> Int {
  var total = 0
  for from in 0..@places {
    (shorter, longer) = (before.distances_from(from), after.distances_from(from))
    for to, count in @counts.chunk(from, @places) {
      total += Int(count) * (longer[to] - shorter[to])
    }
  }

  total
}
