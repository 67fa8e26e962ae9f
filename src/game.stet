// A game's map and cards, and the file that describes them:
//
//     # A comment.
//     places: Alder Camp, Bear Hollow, Summit
//     segment Pine Walk: Alder Camp, Bear Hollow, 3
//     card First Steps: Alder Camp, Bear Hollow
//     reward First Steps: 4
import unicode
import ./trails { Cost, Place, Segment, Trails }

pub type Reward = u32

pub data Card { name: Text, sites: List<Place>, reward: Reward? = none }

pub data Game {
  place_names: List<Text>,
  segment_names: List<Text>,
  trails: Trails,
  cards: List<Card>,
}

// The places that are on some card.
pub fn sites_in(cards: [Card]) -> Set<Place> { Set.of(cards.flat_map(card => copy card.sites)) }

pub fn Game.site_count(self) -> Size { sites_in(@cards).size }

pub data BadLine { number: Int, problem: Problem }

pub type Problem =
  | not_utf8
  | unknown_line
  | break_in_comment
  | empty_name
  | bad_name(Text)
  | repeated(Text)
  | unknown_place(Text)
  | bad_segment
  | bad_cost(Text)
  | too_few_sites
  | unknown_card(Text)
  | second_reward(Text)
  | bad_reward(Text)

pub fn Problem.message(self) -> Text {
  match self {
    :not_utf8 => "this isn't UTF-8 text"
    :unknown_line => `expected "places:", "segment NAME:", "card NAME:" or "reward NAME:"`
    :break_in_comment => "this comment has a line break in it that isn't LF or CR LF"
    :empty_name => "a name is missing"
    :bad_name(name) => "\"{name}\" has a comma, a colon or a control character in it"
    :repeated(name) => "\"{name}\" appears twice"
    :unknown_place(name) => "\"{name}\" isn't on an earlier \"places:\" line"
    :bad_segment => "a segment needs two places and a cost"
    :bad_cost(text) => "the cost \"{text}\" isn't a whole number from 0 to {u32.max_value()}"
    :too_few_sites => "a card needs at least two sites"
    :unknown_card(name) => "\"{name}\" isn't a card from an earlier line"
    :second_reward(name) => "\"{name}\" already has a reward"
    :bad_reward(text) => "the reward \"{text}\" isn't a whole number from 0 to {u32.max_value()}"
  }
}

pub fn Game.parse(file: [u8]) -> Game {
  var draft = Draft {}, number = 0
  for line in (file.strip_prefix(byte_order_mark) else file).split('\n') {
    number += 1
    draft.add_line(line) catch problem { fail BadLine { number, problem } }
  }

  Game {
    place_names: draft.places.keys(),
    segment_names: draft.segments.keys(),
    trails: Trails { place_count: draft.places.size, segments: draft.segments.values() },
    cards: draft.cards.values(),
  }
}

const byte_order_mark: [u8; 3] = [0xef, 0xbb, 0xbf]

// What has been read so far, by name and in the file's order.
type Draft {
  places: Map<Text, Place> = Map(),
  segments: Map<Text, Segment> = Map(),
  cards: Map<Text, Card> = Map(),
}

fn Draft.add_line(edit self, bytes: [u8]) {
  line = unicode.trim(bytes.utf8() else fail Problem.not_utf8)
  if line.is_empty() { return }
  if line.starts_with("#") { return check_comment(line) }

  (head, some(rest)) = line.cut(':') else fail Problem.unknown_line
  items = rest.split(',').map(item => unicode.trim(item))
  match head.trim().cut(' ') {
    ("places", none) => for item in items { @add_place(parse_name(item)) }
    ("segment", name) => @add_segment(parse_name(name else ""), items)
    ("card", name) => @add_card(parse_name(name else ""), items)
    ("reward", name) => @add_reward(parse_name(name else ""), unicode.trim(rest))
    else => fail Problem.unknown_line
  }
}

// An editor shows what follows a break as a line of its own, which mustn't be skipped unnoticed.
fn check_comment(comment: Str) {
  for c in comment.chars {
    if c is '\r' | '\u{b}' | '\u{c}' | '\u{85}' | '\u{2028}' | '\u{2029}' {
      fail Problem.break_in_comment
    }
  }
}

fn Draft.add_place(edit self, name: Str) {
  if @places.has(name) { fail Problem.repeated(name) }
  place = @places.size
  @places[name] = place
}

fn Draft.add_segment(edit self, name: Str, items: [Str]) {
  if @segments.has(name) { fail Problem.repeated(name) }
  [_, _, digits] = items else fail Problem.bad_segment
  ends = @find_places(items[..2])
  number = digits.parse_digits(10) else fail Problem.bad_cost(digits)
  cost = Cost.of(number) else fail Problem.bad_cost(digits)
  segment = Segment { id: @segments.size, from: ends[0], to: ends[1], cost }
  @segments[name] = segment
}

fn Draft.add_card(edit self, name: Str, items: [Str]) {
  if @cards.has(name) { fail Problem.repeated(name) }
  if items.size < 2 { fail Problem.too_few_sites }
  sites = @find_places(items)
  @cards[name] = Card { name, sites }
}

fn Draft.add_reward(edit self, name: Str, digits: Str) {
  edit card = @cards.get(name) else fail Problem.unknown_card(name)
  if card.reward is not none { fail Problem.second_reward(name) }
  number = digits.parse_digits(10) else fail Problem.bad_reward(digits)
  reward = Reward.of(number) else fail Problem.bad_reward(digits)
  card.reward = reward
}

// The places have to be different ones.
fn Draft.find_places(self, names: [Str]) -> List<Place> {
  var places = Set<Place>()
  for name in names {
    place = @places.get(parse_name(name)) else fail Problem.unknown_place(name)
    if not places.add(place) { fail Problem.repeated(name) }
  }

  places.keys()
}

// Reports list names with commas between them, and print them on a terminal as they are.
fn parse_name(text: Str) -> Str {
  name = unicode.trim(text)
  if name.is_empty() { fail Problem.empty_name }
  for c in name.chars {
    if c is ',' | ':' | '\t' or c.is_unsafe_to_print() { fail Problem.bad_name(name) }
  }

  name
}
