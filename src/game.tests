const sample = """
  # A comment, and then a blank line.

  places: Alder Camp, Bear Hollow
  places: Col d'Été
  segment Pine Walk: Alder Camp, Bear Hollow, 3
  segment  Ferry :Bear Hollow,Alder Camp,0
  card Round Trip: Col d'Été, Alder Camp, Bear Hollow
  """

test "a game file is read" {
  expect Game.parse(sample) == Game {
    place_names: ["Alder Camp", "Bear Hollow", "Col d'Été"],
    segment_names: ["Pine Walk", "Ferry"],
    trails: Trails {
      place_count: 3,
      segments: [
        Segment { id: 0, from: 0, to: 1, cost: 3 },
        Segment { id: 1, from: 1, to: 0, cost: 0 },
      ],
    },
    cards: [Card { name: "Round Trip", sites: [2, 0, 1] }],
  }
}

test "a file from Windows reads the same" {
  expect Game.parse(concat([byte_order_mark, sample.replace("\n", "\r\n")])) == Game.parse(sample)
}

fn problem_with(line: [u8]) -> Problem? {
  _ = Game.parse(concat(["places: A, B\nsegment S: A, B, 1\ncard C: A, B\n", line])) catch e {
    expect e.number == 4
    return e.problem
  }

  none
}

test "each mistake is refused, with its line" {
  expect problem_with([0xff]) == :not_utf8
  expect problem_with(each("A, B", "trail T: A, B, 1", "places here: D")) == :unknown_line
  expect problem_with(each("places: D,", "card: A, B", "card D: A, , B")) == :empty_name
  expect problem_with("card D, E: A, B") == :bad_name("D, E")
  expect problem_with("places: D\u{1b}") == :bad_name("D\u{1b}")
  expect problem_with("places: D\rE") == :bad_name("D\rE")
  expect problem_with(each("places: A", "segment T: A, A, 1", "card D: A, B, A")) == :repeated("A")
  expect problem_with("segment S: A, B, 2") == :repeated("S")
  expect problem_with("card C: B, A") == :repeated("C")
  expect problem_with(each("segment T: A, b, 1", "card D: A, b")) == :unknown_place("b")
  expect problem_with(each("segment T: A, B", "segment T: A, B, 1, 2")) == :bad_segment
  expect problem_with("card D: A") == :too_few_sites
}

test "a comment doesn't swallow the line after a lone CR" {
  expect problem_with("# A short cut.\rsegment T: A, B, 0") == :break_in_comment
}

test "a cost is a whole number that fits in 32 bits" {
  cost = each("-1", "1.5", "", "4294967296", "99999999999999999999999")
  expect problem_with("segment T: A, B, {cost}") == :bad_cost(cost)
  expect problem_with("segment T: A, B, 4294967295") is none
}

test "a reward goes to its own card, whatever lines come between" {
  reward: Reward = each(0, 8, 4_294_967_295)
  more = "card Stroll: Alder Camp, Bear Hollow\nreward  Round Trip :\u{a0}{reward}"
  expect Game.parse("{sample}\n{more}").cards.map(card => card.reward) == [reward, none]
}

test "a reward is one whole number that fits in 32 bits, for a card from an earlier line" {
  reward = each("-1", "+1", "1.5", "", "1, 2", "1,", "4294967296", "99999999999999999999999")
  expect problem_with("reward C: {reward}") == :bad_reward(reward)
  expect problem_with("reward D: 1\ncard D: A, B") == :unknown_card("D")
  expect problem_with("reward: 1") == :empty_name
}

test "a damaged file is refused, or names only places that exist" (position: u16, byte: u8?) {
  var file = copy sample.bytes
  at = Int(position) % file.size
  if byte is some(other) { file[at] = other } else { file.truncate(at) }
  game = Game.parse(file) catch _ { return }
  count = game.trails.place_count
  expect game.trails.segments.all(segment => segment.from < count and segment.to < count)
  expect game.cards.all(card => card.sites.all(site => site < count))
}

// Whatever an editor may show as the end of a line.
const line_ends: List<Text> = [
  "\n",
  "\r\n",
  "\r",
  "\u{b}",
  "\u{c}",
  "\u{85}",
  "\u{2028}",
  "\u{2029}",
]

test "however a line ends, the file is refused or is read in full" {
  lines = (sample + "\n# Another comment.\ncard Stroll: Alder Camp, Bear Hollow").lines()
  at = each(1..lines.size)
  file = lines[..at].join("\n") + each(line_ends) + lines[at..].join("\n")
  game = Game.parse(file) catch e {
    expect e.number == at
    return
  }

  expect game == Game.parse(lines.join("\n"))
}
