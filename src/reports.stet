// The text that each command prints.
import unicode
import ./bargains
import ./deal { HandFinder }
import ./game { Game }
import ./hands { sites_on }
import ./limit { TooLarge, has_too_large }
import ./losses
import ./method { Method }
import ./network { Network }
import ./payouts { NoReward, Payout, Payouts, Side }
import ./pricer { Pricer, Room, is_answer }
import ./prices { Prices }
import ./rewards
import ./subsets { TooManySites }
import ./variety

const impossible = "impossible"

pub fn cards(game: Game) -> Text {
  claim (fails TooLarge) == has_too_large(game, 1)
  claim if fails TooLarge(refusal) { refusal.is_true(game) and Pricer.new never called }
  claim never fails TooManySites

  limit.check_hands(game, 1)
  var pricer = Pricer.new(game.trails)
  var rows: List<List<Text>> = [["cost", "card", "network"]]
  for card in 0..game.cards.size {
    rows.push(card_row(game, card, pricer.hand_network(game.cards, [card])))
  }

  unicode.format_table(rows, [:right])
}

fn card_row(game: Game, card: Size, found: Network?) -> List<Text> {
  proved require is_answer(game.trails, sites_on(game.cards, [card]), found)

  name = game.cards[card].name
  network = found else return [impossible, name]
  ["{network.cost}", name, sum_text(game, network)]
}

fn sum_text(game: Game, network: Network) -> Text {
  network.segments.map(segment => "{game.segment_names[segment.id]} {segment.cost}").join(" + ")
}

pub fn hand(game: Game, held: [Size]) -> Text {
  claim (fails TooLarge) == limit.is_too_large(game, held)
  claim if fails TooLarge(refusal) { refusal.is_true(game) and Pricer.new never called }
  claim never fails TooManySites

  limit.check_hand(game, held)
  var pricer = Pricer.new(game.trails)
  hand_text(game, held, pricer.hand_network(game.cards, held))
}

fn hand_text(game: Game, held: [Size], found: Network?) -> Text {
  proved require is_answer(game.trails, sites_on(game.cards, held), found)

  site_names = hands.sites_of(game.cards, held).map(site => game.place_names[site]).join(", ")
  heading = "cards: {card_names(game, held)}\nsites: {site_names}\n"
  network = found else return "{heading}cost: {impossible}\n"

  var rows: List<List<Text>> = [["cost", "segment", "from", "to"]]
  for segment in network.segments {
    rows.push([
      "{segment.cost}",
      game.segment_names[segment.id],
      game.place_names[segment.from],
      game.place_names[segment.to],
    ])
  }

  "{heading}cost: {network.cost}\n\n{unicode.format_table(rows, [:right])}"
}

// Each report over every possible hand calls this once it can't be refused, and before it prices
// any.
fn warn_of_large_costs(game: Game, warn: fn()) {
  if method.has_large_costs(game.trails) { warn() }
}

// There may be millions of hands, so lines are passed on as they're made.
pub fn all_hands<E>(game: Game, size: Size, warn: fn(), add: fn([u8]) fails E) {
  claim (fails TooLarge) == has_too_large(game, size)
  claim if fails TooLarge(refusal) {
    refusal.is_true(game) and Method.choose never called and plain_hand_lines never called
  }

  claim never fails TooManySites
  claim warn_of_large_costs.calls.size == if fails TooLarge { 0 } else { 1 }
  claim before Method.choose(_, _) { warn_of_large_costs called }

  limit.check_hands(game, size)
  warn_of_large_costs(game, warn)
  add("{"cost".pad_start(impossible.size)}  cards\n")
  match Method.choose(game, size) {
    :pruned(prices) => pruned_hand_lines(prices, add)
    :plain(room) => plain_hand_lines(game, size, room, add)
  }
}

fn pruned_hand_lines<E>(prices: Prices, add: fn([u8]) fails E) {
  prices.each_page((first, end) => hand_lines(prices, first, end), lines => add(lines))
}

fn hand_lines(prices: Prices, first: Size, end: Size) -> List<u8> {
  costs = prices.costs(first, end)
  var lines = List<u8>(), opening = List<u8>()
  prices.deal.each_hand(first, end, (number, held) => {
    if opening.is_empty() {
      opening.extend("  ")
      for card in held[..held.size - 1] {
        opening.extend(prices.board.deck[card].name)
        opening.extend(", ")
      }
    }

    if costs[number - first] is some(cost) {
      lines.extend(padded(cost))
    } else {
      lines.extend(impossible)
    }

    last_card = held[held.size - 1]
    lines.extend(opening)
    lines.extend(prices.board.deck[last_card].name)
    lines.push('\n')

    // Lines open with the same names until the last card reaches the end of the deck.
    if last_card == prices.deal.deck_size - 1 { opening.clear() }
  })

  lines
}

// It's as wide as the word "impossible".
fn padded(cost: u16) -> [u8; 10] {
  var text = [u8(' '); 10], left = cost
  for at in reverse 0..text.size {
    text[at] = '0' + u8(left % 10)
    left /= 10
    if left == 0 { break }
  }

  text
}

fn plain_hand_lines<E>(game: Game, size: Size, room: Room, add: fn([u8]) fails E) {
  claim if fails TooManySites(_) { has_too_large(game, size) }

  var pricer = Pricer.new(game.trails, room)
  hands.each_hand(game.cards.size, size, held => {
    cost = pricer.hand_cost(game.cards, held)
    price: Text = if cost is some(number) { "{number}" } else { impossible }
    add("{price.pad_start(impossible.size)}  {card_names(game, held)}\n")
  })
}

pub fn best_bargains(game: Game, size: Size, top: Int, warn: fn()) -> Text {
  claim (fails TooLarge) == (has_too_large(game, size) or has_too_large(game, 1))
  claim if fails TooLarge(refusal) { refusal.is_true(game) and bargains.best never called }
  claim never fails TooManySites
  claim warn_of_large_costs.calls.size == if fails TooLarge { 0 } else { 1 }
  claim before bargains.best(_, _, _) { warn_of_large_costs called }

  limit.check_hands(game, size)
  limit.check_hands(game, 1)  // Each card is priced alone too.
  warn_of_large_costs(game, warn)
  found = bargains.best(game, size, top)
  if found.is_empty() { return "No hand costs less than its cards do apart.\n" }

  var rows: List<List<Text>> = [["saving", "cost", "apart", "cards"]]
  for bargain in found {
    names = card_names(game, bargain.hand)
    rows.push(["{bargain.saving()}", "{bargain.together}", "{bargain.apart}", names])
  }

  unicode.format_table(rows, [:right, :right, :right])
}

pub fn worst_losses(game: Game, size: Size, top: Int, warn: fn()) -> Text {
  claim (fails TooLarge) == has_too_large(game, size)
  claim if fails TooLarge(refusal) { refusal.is_true(game) and losses.worst never called }
  claim never fails TooManySites
  claim warn_of_large_costs.calls.size == if fails TooLarge { 0 } else { 1 }
  claim before losses.worst(_, _, _, _) { warn_of_large_costs called }

  limit.check_hands(game, size)
  warn_of_large_costs(game, warn)
  found = losses.worst(game, size, top)
  if found.is_empty() { return "No segment's loss changes the price of a hand.\n" }

  var rows: List<List<Text>> = [["impossible", "dearer", "total extra", "worst extra", "segment"]]
  for loss in found {
    // A 0 here could be read as the price of the impossible hands.
    (total, worst): (Text, Text) = if loss.dearer == 0 {
      ("-", "-")
    } else {
      ("{loss.total_extra}", "{loss.worst_extra}")
    }

    name = game.segment_names[loss.segment.id]
    rows.push(["{loss.impossible}", "{loss.dearer}", total, worst, name])
  }

  unicode.format_table(rows, [:right, :right, :right, :right])
}

pub fn fair_rewards(game: Game, size: Size, warn: fn()) -> Text {
  claim (fails TooLarge) == (has_too_large(game, size) or has_too_large(game, 1))
  claim if fails TooLarge(refusal) { refusal.is_true(game) and rewards.appraise never called }
  claim never fails TooManySites
  claim warn_of_large_costs.calls.size == if fails TooLarge { 0 } else { 1 }
  claim before rewards.appraise(_, _) { warn_of_large_costs called }

  limit.check_hands(game, size)
  limit.check_hands(game, 1)  // Each card is priced alone too.
  warn_of_large_costs(game, warn)
  var rows: List<List<Text>> = [["cost", "hands", "fair", "reward", "profit", "card"]]
  for card, found in rewards.appraise(game, size) {
    rows.push([
      found.cost.map(cost => "{cost}") else impossible,
      "{found.hands}",
      found.fair?.with_one_decimal() else "-",
      game.cards[card].reward.map(reward => "{reward}") else "-",
      found.profit?.with_one_decimal() else "-",
      game.cards[card].name,
    ])
  }

  unicode.format_table(rows, [:right, :right, :right, :right, :right])
}

pub fn worst_payouts<E>(
  game: Game,
  size: Size,
  top: Int,
  is_distinct: Bool,
  warn: fn(),
  add: fn([u8]) fails E,
) {
  claim (fails NoReward) == game.cards.any(card => card.reward is none)
  claim if not (fails NoReward) { (fails TooLarge) == has_too_large(game, size) }
  claim if fails TooLarge(refusal) { refusal.is_true(game) and payouts.find never called }
  claim never fails TooManySites
  claim warn_of_large_costs.calls.size == if (fails NoReward) or (fails TooLarge) { 0 } else { 1 }
  claim before payouts.find(_, _, _) { warn_of_large_costs called }
  claim before payout_lines(_, _, shown, _) {
    if is_distinct {
      shown.size == 2
        and starts_the_list(shown[0], game, size, :over, top)
        and starts_the_list(shown[1], game, size, :under, top)
    }
  }

  payouts.check_rewards(game.cards)
  limit.check_hands(game, size)
  warn_of_large_costs(game, warn)
  if is_distinct {
    all = payouts.find_all(game, size)
    overpaid = variety.choose(game, size, all.overpaid.kept, proof_only(:over))
    underpaid = variety.choose(game, size, all.underpaid.kept, proof_only(:under))
    add(count_line(all))
    payout_lines(game, size, [overpaid.first_items(top), underpaid.first_items(top)], add)
  } else {
    worst = payouts.find(game, size, top)
    add(count_line(worst))
    payout_lines(game, size, [worst.overpaid.kept[..], worst.underpaid.kept[..]], add)
  }
}

fn count_line(found: Payouts) -> Text {
  (over, under) = (found.overpaid.count, found.underpaid.count)
  "hands: {over} overpaid, {found.even} even, {under} underpaid, {found.impossible} impossible\n"
}

spec fn starts_the_list(shown: [Payout], game: Game, size: Size, side: Side, top: Int) -> Bool {
  any whole: List<Payout> {
    variety.are_distinct(whole, game, size, side) and shown == whole[..min(top, whole.size)]
  }
}

// Lays them out as `format_table` would, but a line at a time, since there may be millions.
fn payout_lines<E>(game: Game, size: Size, lists: [[Payout]], add: fn([u8]) fails E) {
  if lists.all(list => list.is_empty()) { return }

  widths = payout_widths(lists)
  var line = "\n"
  add_row(edit line, payout_headings, widths, "cards")
  add(line)

  finder = HandFinder.new(game.cards.size, size) else panic("the hands have all been counted")
  for list in lists {
    for payout in list {
      line.clear()
      add_row(edit line, payout_cells(payout), widths, card_names(game, finder.find(payout.number)))
      add(line)
    }
  }
}

const payout_headings: [Text; 3] = ["profit", "reward", "cost"]

fn payout_cells(payout: Payout) -> [Text; 3] {
  ["{payout.profit()}", "{payout.reward}", "{payout.cost}"]
}

fn payout_widths(lists: [[Payout]]) -> List<Int> {
  var widths = payout_headings.map(heading => heading.size)
  for list in lists {
    for payout in list {
      for i, cell in payout_cells(payout) { widths[i] = max(widths[i], cell.size) }
    }
  }

  widths
}

// The cells are aligned to the right, and the last column isn't padded.
fn add_row(edit line: Text, cells: [Text], widths: [Int], last_column: Str) {
  for i, cell in cells {
    for _ in cell.size..widths[i] { line.push(' ') }
    line.add("{cell}  ")
  }

  line.add("{last_column}\n")
}

fn card_names(game: Game, held: [Size]) -> Text {
  held.map(card => game.cards[card].name).join(", ")
}
