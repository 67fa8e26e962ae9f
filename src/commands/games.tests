// The game files that several of the tests in this folder use.

pub fn with_lines(game: [u8], lines: [Text]) -> List<u8> { concat([game, "\n", lines.join("\n")]) }

pub const valley: [u8] = embed "../../examples/valley.txt"

// `rewards` are those of the valley's first cards, in order.
pub fn valley_paying(rewards: [Int]) -> List<u8> {
  names = ["Peak Bagger", "Lake Day", "Hut to Hut", "Birdwatcher", "Castaway", "High Tour"]
  with_lines(valley, List.filled_by(rewards.size, i => "reward {names[i]}: {rewards[i]}"))
}

pub fn paid_valley() -> List<u8> { valley_paying([8, 4, 6, 6, 5, 6]) }

// With three more places there are twelve, so the warning goes by the eleven dearest segments.
// Those are the valley's ten dearest and a new one that no card needs, and they add up to `total`.
pub fn valley_costing(total: Int) -> List<u8> {
  ten_dearest = [6, 5, 4, 4, 4, 3, 3, 2, 2, 2].sum()
  with_lines(paid_valley(), [
    "places: Far, Away, Off",
    "segment Dear: Far, Away, {total - ten_dearest}",
  ])
}

// The sites from P`first` to P`last`.
pub fn span(first: Int, last: Int) -> Text {
  List.filled_by(last - first + 1, i => "P{first + i}").join(", ")
}

// Each of 26 places has its own segment to a hub. A card is its name, a colon and its sites.
pub fn star(cards: [Text]) -> List<u8> {
  spokes = List.filled_by(26, i => "segment S{i + 1}: Hub, P{i + 1}, 1")
  with_lines("places: Hub, {span(1, 26)}", spokes + cards.map(card => "card {card}"))
}

// Every card has a reward of 1.
pub fn paid_star(cards: [Text]) -> List<u8> {
  with_lines(star(cards), cards.map(card => "reward {card.cut(':').0}: 1"))
}

// North has 24 sites with South, 25 with East and 26 with West.
pub const compass: List<Text> = [
  "North: {span(1, 12)}",
  "South: {span(13, 24)}",
  "East: {span(13, 25)}",
  "West: {span(13, 26)}",
]

// Big is too large alone. If S26 is blocked, then Cut can't be connected, so Big has no hand.
pub const cut_and_big: List<Text> = ["Cut: P1, P26", "Big: {span(1, 25)}"]
