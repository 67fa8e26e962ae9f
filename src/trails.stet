// The map as the solver sees it: numbered places, and the segments that are open between them.
import ./theory/pieces { piece }

pub type Place = Size
pub type Cost = u32

// A segment can be hiked both ways. Its id is its position in the game file, and stays the same
// when other segments are blocked.
pub data Segment { id: Size, from: Place, to: Place, cost: Cost }

pub data Trails { place_count: Size, segments: List<Segment> }
  where every segment in segments { segment.from < place_count and segment.to < place_count },
    every i in 1..segments.size { segments[i - 1].id < segments[i].id }

pub fn Segment.other_end(self, place: Place) -> Place {
  if place == @from { @to } else { @from }
}

// Lists the segments that end at each place.
pub fn Trails.exits(self) -> List<List<Segment>> {
  claim every leading in result {
    every segment in leading { @segments.has(segment) }
  }

  var exits = List.filled(@place_count, List<Segment>())
  for segment in @segments {
    exits[segment.from].push(segment)
    exits[segment.to].push(segment)
  }

  exits
}

// A piece of the map is a set of places that the open segments join, and is named by one of them.
// This names the piece that each place is in. Unlike a table of distances, it's quick on a map of
// any size that can be priced.
pub fn Trails.pieces(self) -> List<Place> {
  claim result.size == @place_count
    and every place, name in result { name == piece(@segments, place) }

  var names: List<Place> = List.filled_by(@place_count, place => place)
  for segment in @segments {
    (kept, merged) = (names[segment.from], names[segment.to])
    if kept == merged { continue }
    for edit name in names {
      name = if name == merged { kept } else { name }
    }
  }

  names
}

// Returns the piece of the map that holds all of the sites, or none if they can't be connected.
pub fn piece_of(pieces: [Place], sites: [Place]) -> Place? {
  piece = pieces[sites[0]]
  if sites.all(site => pieces[site] == piece) { piece } else { none }
}

pub fn Trails.without(self, blocked: [Size]) -> Trails {
  // Just the blocked segments are gone.
  claim every segment in result.segments { @segments.has(segment) and not blocked.has(segment.id) }
  claim every segment in @segments { blocked.has(segment.id) or result.segments.has(segment) }
  claim result.place_count == @place_count

  Trails { ..self, segments: @segments.filter(segment => not blocked.has(segment.id)) }
}
