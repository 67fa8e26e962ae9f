// A slow and obvious pricer, written from the spec's words, and small maps to try it on.
import random
import ./atlas { Atlas, Path }
import ./game { Card, Game }
import ./trails { Place, Segment, Trails }

// Tries every set of segments.
pub fn cheapest(segments: [Segment], sites: [Place]) -> Int? {
  var best: Int? = none
  for choice in 0..1 << segments.size {
    var chosen = List<Segment>()
    for i, segment in segments {
      if (choice >> i) & 1 == 1 { chosen.push(segment) }
    }

    cost = chosen.sum(segment => Int(segment.cost))
    if (best is none or cost < (best else 0)) and connects(chosen, sites) { best = cost }
  }

  best
}

pub fn connects(segments: [Segment], sites: [Place]) -> Bool {
  var reached: List<Place> = [sites[0]], known = 0
  while reached.size > known {
    known = reached.size
    for segment in segments {
      if reached.has(segment.from) { reached.push_unique(segment.to) }
      if reached.has(segment.to) { reached.push_unique(segment.from) }
    }
  }

  sites.all(site => reached.has(site))
}

// Returns what the paths cost in all, or none unless they connect the sites through their ends.
pub fn path_cost(map: Atlas, paths: [Path], sites: [Place]) -> Int? {
  links = paths.map(path => {
    (from, to) = (Size(path.from), Size(path.to))
    Segment { id: 0, from, to, cost: map.distance(from, to) }
  })

  if connects(links, sites) { links.sum(link => Int(link.cost)) } else { none }
}

// Each place is joined to the next, at a cost of 1.
pub fn chain(places: Size) -> Trails {
  links = List.filled_by(places - 1, id => Segment { id, from: id, to: id + 1, cost: 1 })
  Trails { place_count: places, segments: links }
}

// Each place but the last has a spoke to the last, which is the hub.
pub fn star_costing(costs: [u32]) -> Trails {
  hub = costs.size
  spokes = List.filled_by(hub, id => Segment { id, from: id, to: hub, cost: costs[id] })
  Trails { place_count: hub + 1, segments: spokes }
}

pub fn star(spoke_count: Size) -> Trails { star_costing(List.filled(spoke_count, u32(1))) }

pub fn run_of_places(first: Place, count: Size) -> List<Place> {
  List.filled_by(count, i => first + i)
}

// It's for a test that prints nothing, so its places and segments have no names.
pub fn game_of(take trails: Trails, take cards: List<Card>) -> Game {
  Game { place_names: [], segment_names: [], trails, cards }
}

pub const place_count = 6

// Generated lists are mostly too short to connect much, so maps are drawn from a seed. They have
// ties, free segments, parallel segments and places that are cut off.
pub fn draw_trails(edit rng: random.Rng) -> Trails {
  var segments = List<Segment>()
  for id in 0..4 + rng.below(5) {
    ends = draw_sites(edit rng)
    segments.push(Segment { id, from: ends[0], to: ends[1], cost: u32(rng.below(6)) })
  }

  Trails { place_count, segments }
}

// Multiplies each place's number, so that a row has several blocks.
pub fn spread_out(take trails: Trails, spread: Int) -> Trails {
  trails.place_count *= spread
  for edit segment in trails.segments {
    segment.from *= spread
    segment.to *= spread
  }

  trails
}

pub fn draw_sites(edit rng: random.Rng, most: Int = place_count) -> List<Place> {
  count = 2 + rng.below(most - 1)
  draw_places(edit rng, place_count, count)
}

// Draws a map that's too large for brute force, and is in one piece. Each place is joined to a few
// of those just before it. Costs are below `cost_limit`, so a small one makes many ties and free
// segments.
pub fn draw_board(edit rng: random.Rng, places: Size, cost_limit: Int) -> Trails {
  var segments = List<Segment>()
  for to in 1..places {
    for _ in 0..1 + rng.below(3) {
      from = to - 1 - rng.below(min(to, 5))
      segments.push(Segment { id: segments.size, from, to, cost: u32(rng.below(cost_limit)) })
    }
  }

  Trails { place_count: places, segments }
}

pub fn draw_places(edit rng: random.Rng, places: Size, count: Size) -> List<Place> {
  var drawn: List<Place> = List.filled_by(places, place => place)
  rng.shuffle(edit drawn)
  drawn.truncate(count)
  drawn
}

pub fn draw_cards(edit rng: random.Rng, count: Size, places: Size, sites: Size) -> List<Card> {
  List.filled_by(count, _ => Card { name: "", sites: draw_places(edit rng, places, sites) })
}

pub const deck_size = 4

pub fn draw_game(edit rng: random.Rng) -> Game {
  trails = draw_trails(edit rng)
  Game {
    place_names: List.filled_by(place_count, i => "P{i}"),
    segment_names: trails.segments.map(segment => "S{segment.id}"),
    trails,
    cards: List.filled_by(deck_size, i => Card { name: "C{i}", sites: draw_sites(edit rng, 3) }),
  }
}

// A few of the board's segments are blocked, which may cut it in pieces.
pub fn draw_board_game(edit rng: random.Rng, card_count: Size = 8) -> Game {
  places = 14
  cost_limit = [2, 7, 7, 90][rng.below(4)]
  trails = draw_board(edit rng, places, cost_limit)
  blocked: List<Size> = List.filled_by(3, _ => rng.below(trails.segments.size))
  Game {
    place_names: List.filled_by(places, i => "P{i}"),
    segment_names: trails.segments.map(segment => "S{segment.id}"),
    trails: trails.without(blocked),
    cards: List.filled_by(card_count, i => {
      count = 2 + rng.below(3) / 2
      Card { name: "C{i}", sites: draw_places(edit rng, places, count) }
    }),
  }
}

// Returns them in dictionary order.
pub fn all_hands(card_count: Size, size: Size) -> List<List<Size>> {
  var hands: List<List<Size>> = [[]]
  for card in 0..card_count { hands.append(hands.map(hand => hand + [card])) }
  hands.filter(hand => hand.size == size).sorted()
}

pub fn hand_cost(deck: [Card], segments: [Segment], hand: [Size]) -> Int? {
  cheapest(segments, hand.flat_map(card => copy deck[card].sites))
}

// They're near enough to the costs of a small map that hands fall on both sides of even, and tie.
pub fn draw_rewards(edit rng: random.Rng, edit deck: [Card]) {
  for edit card in deck { card.reward = u32(rng.below(7)) }
}

pub fn hand_reward(deck: [Card], hand: [Size]) -> Int {
  hand.sum(card => Int(deck[card].reward else panic("it has a reward")))
}
