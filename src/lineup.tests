import random
import ./model

// Prim's method, starting from all of the sites outside the subset.
fn plain_ceiling(atlas: Atlas, sites: [Place], subset: Int) -> Int {
  var inside = List<Place>(), outside = List<Place>(), total = 0
  for bit, site in sites {
    if (subset >> bit) & 1 == 1 { inside.push(site) } else { outside.push(site) }
  }

  while not inside.is_empty() {
    links = inside.map(site => outside.map(other => atlas.distance(site, other)).min() else 0)
    nearest = links.find_min_by(link => link) else panic("a site is left")
    total += links[nearest]
    outside.push(inside.remove(nearest))
  }

  total
}

test "a ceiling is the cheapest way to tie a subset to the other sites" (seed: u64) {
  var rng = random.new(seed)
  atlas = Atlas.new(model.draw_board(edit rng, 14, 9))
  count = 2 + rng.below(8)
  places = model.draw_places(edit rng, 14, count)
  lineup = Lineup.new(atlas, places)
  sites = lineup.places()
  expect sites.sorted() == places.sorted()

  var ceilings = List.filled(8, [u16(0); 64]), scratch = List.filled(8, [u16(0); 64])
  lineup.fill_ceilings<u16>(count, edit ceilings, edit scratch)
  all = (1 << count) - 1
  expect ceilings[all / 64][all % 64] == unreachable - 1
  for _ in 0..12 {
    subset = rng.below(all)
    expect ceilings[subset / 64][subset % 64] == plain_ceiling(atlas, sites, subset)
  }
}
