// What a lineup's ceilings mean: a subset's sites really can be tied to the others for that much,
// by paths from site to site.
import ../atlas { shortest, unreachable }
import ../lineup { Lineup, is_link, max_lineup_size }
import ../trails { Trails }
import ./bitsets { holds }

pub spec fn ceiling(line: Lineup, subset: Size) -> Int { paid(line, subset, max_lineup_size) }

// Along the first `count` links, each run of the subset's sites pays for all of the links that
// touch it, apart from the dearest.
pub spec fn paid(line: Lineup, subset: Size, count: Int) -> Int {
  claim result >= 0

  if count <= 0 { return 0 }
  at = count - 1
  paid(line, subset, at)
    + if holds(subset, at) { min(held(line, subset, at), line.link(at)) } else { 0 }
}

// The dearest link of the latest run, which isn't paid for yet.
pub spec fn held(line: Lineup, subset: Size, count: Int) -> Int {
  claim 0 <= result <= unreachable

  if count <= 0 { return unreachable }
  at = count - 1
  if holds(subset, at) { max(held(line, subset, at), line.link(at)) } else { line.link(at) }
}

pub proof fn ignores_later_bits(line: Lineup, one: Size, other: Size, count: Int) {
  require every bit in 0..count { holds(one, bit) == holds(other, bit) }

  claim paid(line, one, count) == paid(line, other, count)
  claim held(line, one, count) == held(line, other, count)

  if count > 0 { ignores_later_bits(line, one, other, count - 1) }
}

pub proof fn later_links_are_free(line: Lineup, subset: Size, bits: Int, count: Int) {
  require 0 <= bits <= count <= max_lineup_size, subset < 1 << bits

  claim paid(line, subset, count) == paid(line, subset, bits)

  if count > bits { later_links_are_free(line, subset, bits, count - 1) }
}

// The position of the link that `held` is, or -1 in a run that starts at the first site.
spec fn held_at(line: Lineup, subset: Size, count: Int) -> Int {
  claim -1 <= result < max(count, 0)

  if count <= 0 { return -1 }
  at = count - 1
  earlier = held_at(line, subset, at)
  if holds(subset, at) and line.link(at) <= held(line, subset, at) { earlier } else { at }
}

// The positions of the links that `paid` adds up.
pub spec fn paid_links(line: Lineup, subset: Size, count: Int) -> [Int] {
  claim result.size <= max(count, 0) and every at in result { 0 <= at < count }

  if count <= 0 { return [] }
  at = count - 1
  earlier = paid_links(line, subset, at)
  if not holds(subset, at) { return earlier }

  earlier
    + [if line.link(at) <= held(line, subset, at) { at } else { max(held_at(line, subset, at), 0) }]
}

// The last site up to this one that's outside the subset, or -1.
spec fn anchor(subset: Size, at: Int) -> Int {
  claim result == -1 or (0 <= result <= at and not holds(subset, result))

  if at < 0 { -1 } else if holds(subset, at) { anchor(subset, at - 1) } else { at }
}

// The site's own link isn't needed, since cheaper ones tie it to an earlier site outside.
spec fn is_anchored(line: Lineup, subset: Size, links: [Int], at: Int) -> Bool {
  anchor(subset, at) >= 0 and every earlier in anchor(subset, at)..at {
    links.has(earlier) and line.link(earlier) < line.link(at)
  }
}

proof fn pays_or_anchors(line: Lineup, subset: Size, count: Int) {
  spec links = paid_links(line, subset, count)
  spec dearest = held_at(line, subset, count)

  require count >= 0

  claim paid(line, subset, count) == links.sum(at => line.link(at))
  claim held(line, subset, count) == line.link(dearest)
  claim every at in 0..count { links.has(at) or is_anchored(line, subset, links, at) }
  claim dearest == -1 or is_anchored(line, subset, links, dearest)
  claim anchor(subset, count - 1) == anchor(subset, dearest)
  claim every at in dearest + 1..count { links.has(at) and line.link(at) <= line.link(dearest) }

  if count > 0 { pays_or_anchors(line, subset, count - 1) }
}

// The later site that a link leads to.
pub spec fn parent(trails: Trails, line: Lineup, at: Int) -> Int {
  opaque

  require line.is_on(trails), 0 <= at < line.size - 1

  claim at < result < line.size
  claim line.link(at) == shortest(trails, line.sites[result], line.sites[at])
  claim every between in at..result { line.link(between) <= line.link(at) }

  prove is_link(trails, line.sites[..line.size], at, line.links[at])

  for later in at + 1..line.size {
    if line.link(at) == shortest(trails, line.sites[later], line.sites[at]) { return later }
  }

  never
}

// The links that a finite ceiling pays for cost just that much, and each has a parent.
pub proof fn pays_for_paths(trails: Trails, line: Lineup, subset: Size) {
  spec links = paid_links(line, subset, line.size)

  require line.is_on(trails), subset < 1 << line.size, ceiling(line, subset) < unreachable

  claim ceiling(line, subset) == links.sum(at => line.link(at))
  claim every at in links { at < line.size - 1 }

  later_links_are_free(line, subset, line.size, max_lineup_size)
  pays_or_anchors(line, subset, line.size)
}

// Whatever reaches the sites outside the subset, and crosses the paid links, reaches every site.
pub proof fn ties_every_site(
  trails: Trails,
  line: Lineup,
  subset: Size,
  is_reached: fn(Int) -> Bool,
  at: Int,
) {
  spec links = paid_links(line, subset, line.size)

  require line.is_on(trails), 0 <= at < line.size
  require every outside in 0..line.size { holds(subset, outside) or is_reached(outside) }
  require every link in links {
    link < line.size - 1 and is_reached(link) == is_reached(parent(trails, line, link))
  }

  decreases line.size - at

  claim is_reached(at)

  pays_or_anchors(line, subset, line.size)
  if links.has(at) {
    ties_every_site(trails, line, subset, is_reached, parent(trails, line, at))
  } else {
    climbs_to(trails, line, is_reached, anchor(subset, at), at)
  }
}

// A link can't lead past a dearer one.
proof fn climbs_to(trails: Trails, line: Lineup, is_reached: fn(Int) -> Bool, from: Int, top: Int) {
  require line.is_on(trails), 0 <= from <= top < line.size
  require every at in from..top {
    line.link(at) < line.link(top) and is_reached(at) == is_reached(parent(trails, line, at))
  }

  decreases top - from

  claim is_reached(from) == is_reached(top)

  if from < top {
    climbs_to(trails, line, is_reached, parent(trails, line, from), top)
  }
}
