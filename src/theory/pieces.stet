// What it means for segments to connect places.
import ../trails { Place, Segment }

// Names the piece that a place is in. Every place starts as a piece of its own, and each segment
// merges the pieces at its two ends.
pub spec fn piece(route: [Segment], place: Place) -> Place {
  last = route.last() else return place
  earlier = route[..route.size - 1]
  before = piece(earlier, place)
  if before == piece(earlier, last.to) { piece(earlier, last.from) } else { before }
}

pub spec fn joins(route: [Segment], one: Place, other: Place) -> Bool {
  piece(route, one) == piece(route, other)
}

pub spec fn connects(route: [Segment], sites: [Place]) -> Bool {
  every one in sites {
    every other in sites { joins(route, one, other) }
  }
}

// This lemma and the next pin `piece` down. A route joins the ends of each of its segments.
pub proof fn ends_are_joined(route: [Segment]) {
  claim every segment in route { joins(route, segment.from, segment.to) }

  if route.size > 0 { ends_are_joined(route[..route.size - 1]) }
}

// And it joins nothing else: if places are sorted into sides, and no segment goes from one side to
// another, then each piece is on one side.
pub proof fn no_line_divides(route: [Segment], side: fn(Place) -> Int) {
  require every segment in route { side(segment.from) == side(segment.to) }

  claim every place: Place { side(piece(route, place)) == side(place) }

  if route.size > 0 { no_line_divides(route[..route.size - 1], side) }
}

pub proof fn larger_route_joins_more(fewer: [Segment], more: [Segment]) {
  require every segment in fewer { more.has(segment) }

  claim every place: Place { joins(more, piece(fewer, place), place) }

  ends_are_joined(more)
  no_line_divides(fewer, place => piece(more, place))
}

// The segments of a route that are in the same piece as the place.
pub spec fn around(route: [Segment], place: Place) -> [Segment] {
  route.filter(segment => joins(route, segment.from, place))
}

pub proof fn a_piece_joins_itself(route: [Segment], place: Place) {
  claim every other: Place {
    if joins(route, other, place) { joins(around(route, place), other, place) }
  }

  own = around(route, place)
  ends_are_joined(route)
  ends_are_joined(own)
  no_line_divides(route, other => if joins(route, other, place) { piece(own, other) } else { -1 })
}
