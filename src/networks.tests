import ./trails { Segment, Trails }

test "a site is attached at the nearest place, which becomes the end of a path" {
  // A line from 0 to 3, and a spur from 1 to 4.
  links: [(Place, Place); 4] = [(0, 1), (1, 2), (2, 3), (1, 4)]
  segments = List.filled_by(4, id => Segment { id, from: links[id].0, to: links[id].1, cost: 2 })
  map = Atlas.new(Trails { place_count: 5, segments })
  var paths: List<Path> = [Path { from: 0, to: 3 }]
  expect attach(map, edit paths, 3, proof_only([])) == 0 and paths.size == 1
  expect attach(map, edit paths, 4, proof_only([])) == 2
  expect attach(map, edit paths, 2, proof_only([])) == 0
  expect paths.map(path => "{path.from}-{path.to}").join(" ") == "0-1 1-2 1-4 2-3"
}
