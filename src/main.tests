// These tests run the real main on a simulated machine.
import random
import server/scenarios { CommandResult, run_command }

// Runs a command on a new machine, whose only file is named "game".
fn run_on(game: [u8], arguments: Str) -> CommandResult {
  var found: CommandResult? = none
  files: List<(Str, [u8])> = [("game", game)]
  scenarios.run(main, autostart: false, files: files, () => { found = run_command(arguments) })
  found else panic("the command has run")
}

fn report(lines: Str) -> CommandResult { CommandResult { stdout: "{lines}\n" } }

fn complaint(exit_code: u8, message: Str) -> CommandResult {
  CommandResult { exit_code, stderr: "trailcards: {message}\n" }
}

fn too_large(site_count: Int, names: Str) -> CommandResult {
  complaint(1, "a hand has {site_count} sites, and at most 24 can be priced: {names}")
}

fn with_warning(take quiet: CommandResult) -> CommandResult {
  advice = "try coarser units, so that the numbers are smaller"
  CommandResult {
    ..quiet,
    stderr: "trailcards: costs this large can make pricing very slow; {advice}\n",
  }
}

const valley: [u8] = embed "../examples/valley.txt"

fn with_lines(game: [u8], lines: [Text]) -> List<u8> { concat([game, "\n", lines.join("\n")]) }

// `rewards` are those of the valley's first cards, in order.
fn valley_paying(rewards: [Int]) -> List<u8> {
  names = ["Peak Bagger", "Lake Day", "Hut to Hut", "Birdwatcher", "Castaway", "High Tour"]
  with_lines(valley, List.filled_by(rewards.size, i => "reward {names[i]}: {rewards[i]}"))
}

fn paid_valley() -> List<u8> { valley_paying([8, 4, 6, 6, 5, 6]) }

// With three more places there are twelve, so the warning goes by the eleven dearest segments.
// Those are the valley's ten dearest and a new one that no card needs, and they add up to `total`.
fn valley_costing(total: Int) -> List<u8> {
  ten_dearest = [6, 5, 4, 4, 4, 3, 3, 2, 2, 2].sum()
  with_lines(paid_valley(), [
    "places: Far, Away, Off",
    "segment Dear: Far, Away, {total - ten_dearest}",
  ])
}

// The sites from P`first` to P`last`.
fn span(first: Int, last: Int) -> Text {
  List.filled_by(last - first + 1, i => "P{first + i}").join(", ")
}

// Each of 26 places has its own segment to a hub. A card is its name, a colon and its sites.
fn star(cards: [Text]) -> List<u8> {
  spokes = List.filled_by(26, i => "segment S{i + 1}: Hub, P{i + 1}, 1")
  with_lines("places: Hub, {span(1, 26)}", spokes + cards.map(card => "card {card}"))
}

// Every card has a reward of 1.
fn paid_star(cards: [Text]) -> List<u8> {
  with_lines(star(cards), cards.map(card => "reward {card.cut(':').0}: 1"))
}

// North has 24 sites with South, 25 with East and 26 with West.
const compass: List<Text> = [
  "North: {span(1, 12)}",
  "South: {span(13, 24)}",
  "East: {span(13, 25)}",
  "West: {span(13, 26)}",
]

// Big is too large alone. If S26 is blocked, then Cut can't be connected, so Big has no hand.
const cut_and_big: List<Text> = ["Cut: P1, P26", "Big: {span(1, 25)}"]

test "cards prices each card, and labels one that a block cuts off" with scenarios {
  stdout = """
          cost  card         network
            12  Peak Bagger  Skyline 4 + Goat Track 6 + Pine Walk 2
             4  Lake Day     Boardwalk 2 + Mill Path 2
            13  Hut to Hut   Scree Run 2 + Goat Track 6 + Mill Path 2 + Berry Lane 3
            10  Birdwatcher  Mill Path 2 + Boardwalk 2 + Goat Track 6
    impossible  Castaway
             6  High Tour    Skyline 4 + Scree Run 2
    """
  expect run_on(valley, "cards game --block Ferry -b Switchbacks") == report(stdout)
}

test "hand shows one network for all of its cards" with scenarios {
  stdout = """
    cards: Castaway, Hut to Hut
    sites: Trailhead, Lost Cove, Bear Hollow, Granite Hut
    cost: 13

    cost  segment      from         to
       3  Switchbacks  Crossroads   Granite Hut
       3  Berry Lane   Bear Hollow  Crossroads
       2  Boardwalk    Crossroads   Fern Lake
       1  Ferry        Fern Lake    Lost Cove
       2  Mill Path    Alder Camp   Crossroads
       2  Pine Walk    Trailhead    Alder Camp
    """
  expect run_on(valley, "hand game Castaway 'Hut to Hut'") == report(stdout)
}

test "an impossible hand has no price and no network" with scenarios {
  stdout = """
    cards: Castaway, Lake Day
    sites: Trailhead, Lost Cove, Alder Camp, Fern Lake
    cost: impossible
    """
  expect run_on(valley, "hand game Castaway 'Lake Day' --block Ferry") == report(stdout)
}

test "spaces around a name on the command line don't count" with scenarios {
  (before, after) = each((" ", ""), ("", " "), ("\u{a0}", "\u{a0}"))
  expected = run_on(valley, "hand game Castaway --block Boardwalk")
  expect expected.exit_code == 0
  expect run_on(valley, "hand game '{before}Castaway{after}' --block Boardwalk") == expected
  expect run_on(valley, "hand game Castaway --block '{before}Boardwalk{after}'") == expected
}

test "hands prices every hand of a size" with scenarios {
  stdout = """
          cost  cards
    impossible  Peak Bagger, Lake Day, Hut to Hut, Birdwatcher, Castaway
            18  Peak Bagger, Lake Day, Hut to Hut, Birdwatcher, High Tour
    impossible  Peak Bagger, Lake Day, Hut to Hut, Castaway, High Tour
    impossible  Peak Bagger, Lake Day, Birdwatcher, Castaway, High Tour
    impossible  Peak Bagger, Hut to Hut, Birdwatcher, Castaway, High Tour
    impossible  Lake Day, Hut to Hut, Birdwatcher, Castaway, High Tour
    """
  expect run_on(valley, "hands game --size 5 --block Ferry") == report(stdout)
}

test "bargains lists the largest savings" with scenarios {
  stdout = """
    saving  cost  apart  cards
         6    15     21  Peak Bagger, Birdwatcher
         5    13     18  Peak Bagger, High Tour
         4     7     11  Lake Day, Castaway
    """
  expect run_on(valley, "bargains game --size 2 --top 3") == report(stdout)
}

test "one card is never a bargain" with scenarios {
  expect run_on(valley, "bargains game --size 1")
    == report("No hand costs less than its cards do apart.")
}

test "losses puts impossible hands before dearer ones" with scenarios {
  stdout = """
    impossible  dearer  total extra  worst extra  segment
             1       0            -            -  Ferry
             0       3           12            6  Mill Path
             0       3           12            5  Boardwalk
    """
  expect run_on(valley, "losses game --size 1 --top 3") == report(stdout)
}

test "a hand that's already impossible isn't counted as a loss" with scenarios {
  expect run_on(valley, "losses game --size 6 -b Ferry")
    == report("No segment's loss changes the price of a hand.")
}

test "an empty game has nothing to price" with scenarios {
  expect run_on("", "cards game") == report("cost  card  network")
}

test "each mistake in the file has its message and exit code" with scenarios {
  expect run_on("places: A, B\n\ncard C: A, D\n", "cards game")
    == complaint(1, `line 3: "D" isn't on an earlier "places:" line`)
  expect run_on(star(["All: {span(1, 25)}"]), "cards game") == too_large(25, "All")
}

test "each mistake on the command line has its message and exit code" with scenarios {
  (game, arguments, message) = each(
    ("".bytes, "hands game", "--size is 3, but the deck has 0 cards"),
    (valley, "cards x", `"x": no such file or folder`),
    (valley, "cards game -b Tunnel", `no segment is named "Tunnel"`),
    (valley, "hand game Joker", `no card is named "Joker"`),
    (valley, "hand game Castaway Castaway", `"Castaway" is in the hand twice`),
  )
  expect run_on(game, arguments) == complaint(2, message)
}

test "a count below 1 is refused, and a huge --top lists everything" with scenarios {
  refused = run_on(valley, "bargains game {each("--size", "--top")} 0")
  expect refused.exit_code == 2 and refused.stdout == ""
  command = each("bargains", "losses")
  expect run_on(valley, "{command} game --top {Int.max_value()}")
    == run_on(valley, "{command} game --top 100")
}

test "hand names the cards of a hand that's too large, in the order given" with scenarios {
  expect run_on(star(compass), "hand game West North") == too_large(26, "West, North")
}

test "hand labels one that can't be connected, however many sites it has" with scenarios {
  stdout = "cards: North, West\nsites: {span(1, 26)}\ncost: impossible"
  expect run_on(star(compass), "hand game North West --block S26") == report(stdout)
}

test "a report names the first hand that's too large, and prints nothing" with scenarios {
  command = each("hands", "bargains", "losses", "rewards")
  expect run_on(star(compass), "{command} game --size 2") == too_large(25, "North, East")
}

test "a site that cards share counts once in a refusal" with scenarios {
  cards = compass[..2] + ["Pair: P1, P13", "Far: P25, P26"]
  expect run_on(star(cards), "bargains game") == too_large(26, "North, South, Far")
}

test "a refusal passes over a hand that a block makes impossible" with scenarios {
  cards = compass[..3] + ["West: {span(13, 24)}, P26"]
  expect run_on(star(cards), "losses game --size 2 --block S25") == too_large(25, "North, West")
}

test "cards names the first card that's too large" with scenarios {
  cards: List<Text> = ["Most: {span(1, 24)}", "All: {span(1, 26)}", "Nearly: {span(1, 25)}"]
  expect run_on(star(cards), "cards game") == too_large(26, "All")
}

test "bargains and rewards name a card that's too large alone, but only if no hand is"
    with scenarios {
  (with_pair, expected) = each((false, too_large(25, "Big")), (true, too_large(25, "Big, Pair")))
  var cards = copy cut_and_big
  if with_pair { cards.push("Pair: P1, P2") }
  expect run_on(star(cards), "{each("bargains", "rewards")} game --size 2 --block S26") == expected
}

test "hands and losses don't price a card alone, so they don't refuse one" with scenarios {
  (command, stdout) = each(
    ("hands", "      cost  cards\nimpossible  Cut, Big"),
    ("losses", "No segment's loss changes the price of a hand."),
  )
  expect run_on(star(cut_and_big), "{command} game --size 2 --block S26") == report(stdout)
}

test "hands labels a hand with too many sites that can't be connected" with scenarios {
  set_time_limit(120s)
  cards: List<Text> = ["North: {span(1, 13)}", "South: {span(14, 26)}", "Pair: P1, P2"]
  stdout = """
          cost  cards
    impossible  North, South
            13  North, Pair
    impossible  South, Pair
    """
  expect run_on(star(cards), "hands game --size 2 --block S26") == report(stdout)
}

test "large cards aren't refused if they share enough sites" with scenarios {
  set_time_limit(120s)
  cards: List<Text> = [
    "Long: {span(1, 13)}",
    "Twin: {span(1, 12)}, P14",
    "A: {span(15, 17)}",
    "B: {span(18, 20)}",
    "C: {span(21, 23)}",
    "D: {span(24, 26)}",
  ]
  stdout = """
          cost  cards
            14  Long, Twin
            16  Long, A
            16  Long, B
            16  Long, C
            16  Long, D
            16  Twin, A
            16  Twin, B
            16  Twin, C
            16  Twin, D
             6  A, B
             6  A, C
             6  A, D
             6  B, C
             6  B, D
             6  C, D
    """
  expect run_on(star(cards), "hands game --size 2") == report(stdout)
}

test "a mistake is reported before a hand that's too large" with scenarios {
  (extra, arguments, exit_code, message) = each(
    ("Typo: P1", "hand game West North", u8(1), "line 32: a card needs at least two sites"),
    ("Pair: P1, P2", "hand game West North Joker", 2, `no card is named "Joker"`),
    ("Pair: P1, P2", "hand game West North -b Tunnel", 2, `no segment is named "Tunnel"`),
    ("Pair: P1, P2", "bargains game --size 6", 2, "--size is 6, but the deck has 5 cards"),
  )
  expect run_on(star(compass + [extra]), arguments) == complaint(exit_code, message)
}

test "rewards in the file change no report of costs" with scenarios {
  arguments = each("cards game", "hand game Castaway", "hands game", "bargains game", "losses game")
  expected = run_on(valley, arguments)
  expect expected.exit_code == 0 and run_on(paid_valley(), arguments) == expected
}

test "a mistake in a reward is reported with its line" with scenarios {
  (line, message) = each(
    ("reward Lake Day: 4", `"Lake Day" already has a reward`),
    ("reward Joker: 4", `"Joker" isn't a card from an earlier line`),
    ("rewards Joker: 4", `expected "places:", "segment NAME:", "card NAME:" or "reward NAME:"`),
  )
  expect run_on(with_lines(paid_valley(), [line]), "cards game")
    == complaint(1, "line 31: {message}")
}

test "a reward of 0 is a reward, and one below that is a mistake" with scenarios {
  (game, message) = each(
    (
      with_lines(valley_paying([0]), ["reward Peak Bagger: 0"]),
      `"Peak Bagger" already has a reward`,
    ),
    (valley_paying([0, -1]), `the reward "-1" isn't a whole number from 0 to 4294967295`),
  )
  expect run_on(game, "cards game") == complaint(1, "line 26: {message}")
}

test "payouts counts every hand, and lists the most overpaid and underpaid" with scenarios {
  stdout = """
    hands: 2 overpaid, 3 even, 5 underpaid, 5 impossible

    profit  reward  cost  cards
         1      14    13  Peak Bagger, High Tour
         1      10     9  Lake Day, Birdwatcher
        -3      10    13  Lake Day, High Tour
        -2      12    14  Peak Bagger, Lake Day
    """
  expect run_on(paid_valley(), "payouts game --size 2 --top 2 --block Ferry") == report(stdout)
}

test "payouts prints only the count if there's no hand to list" with scenarios {
  (options, stdout) = each(
    ("--size 1", "hands: 0 overpaid, 6 even, 0 underpaid, 0 impossible"),
    ("--size 6 -b Ferry", "hands: 0 overpaid, 0 even, 0 underpaid, 1 impossible"),
  )
  expect run_on(valley_paying([12, 4, 6, 9, 7, 6]), "payouts game {options}") == report(stdout)
}

test "payouts needs a reward even for a card that has no hands" with scenarios {
  expected = complaint(1, `"Castaway" has no reward`)
  expect run_on(valley_paying([8, 4, 6, 6]), "payouts game -b Ferry") == expected
}

test "a missing reward comes after a mistake, and before a hand that's too large" with scenarios {
  (options, exit_code, message) = each(
    ("--size 4", u8(2), "--size is 4, but the deck has 3 cards"),
    ("--size 2 -b Tunnel", 2, `no segment is named "Tunnel"`),
    ("--size 2", 1, `"East" has no reward`),
  )
  cards: List<Text> = ["North: {span(1, 13)}", "East: {span(14, 25)}", "Short: P1, P2"]
  game = with_lines(star(cards), ["reward North: 13"])
  expect run_on(game, "payouts game {options}") == complaint(exit_code, message)
}

test "payouts refuses a hand that's too large, but not a card" with scenarios {
  stdout = "hands: 0 overpaid, 0 even, 0 underpaid, 1 impossible"
  (cards, expected) = each((compass, too_large(25, "North, East")), (cut_and_big, report(stdout)))
  expect run_on(paid_star(cards), "payouts game --size 2 --block S26") == expected
}

test "--distinct passes over a hand that shares a card with an earlier line" with scenarios {
  stdout = """
    hands: 13 overpaid, 2 even, 0 underpaid, 0 impossible

    profit  reward  cost  cards
         6      19    13  Peak Bagger, High Tour
         6      13     7  Lake Day, Castaway
         3      15    12  Hut to Hut, Birdwatcher
    """
  game = valley_paying([11, 5, 7, 8, 8, 8])
  expect run_on(game, "payouts game --distinct --size 2") == report(stdout)
}

test "an even hand is never listed in place of one that's passed over" with scenarios {
  stdout = """
    hands: 19 overpaid, 1 even, 0 underpaid, 0 impossible

    profit  reward  cost  cards
        13      28    15  Peak Bagger, Lake Day, Birdwatcher
    """
  game = valley_paying([12, 6, 6, 10, 7, 6])
  expect run_on(game, "payouts game --distinct") == report(stdout)
}

test "--distinct passes over underpaid hands too, and works with --block" with scenarios {
  stdout = """
    hands: 0 overpaid, 0 even, 10 underpaid, 5 impossible

    profit  reward  cost  cards
       -10       4    14  Peak Bagger, Lake Day
        -9       4    13  Birdwatcher, High Tour
    """
  game = valley_paying([3, 1, 2, 2, 9, 2])
  expect run_on(game, "payouts game --distinct --size 2 --block Ferry") == report(stdout)
}

test "with hands of one card, --distinct passes over none" with scenarios {
  stdout = """
    hands: 2 overpaid, 2 even, 2 underpaid, 0 impossible

    profit  reward  cost  cards
         2      14    12  Peak Bagger
         1      10     9  Birdwatcher
        -3       3     6  Hut to Hut
        -2       5     7  Castaway
    """
  game = valley_paying([14, 4, 3, 10, 5, 6])
  expect run_on(game, "payouts game --size 1 --distinct") == report(stdout)
}

test "--distinct lists both sides, and an impossible hand uses up no card" with scenarios {
  game = """
    places: Dock, Dune, Pines, Point, Base, Col, Tarn, Top
    segment Beach Walk: Dock, Dune, 2
    segment Sand Track: Dune, Pines, 3
    segment Cliff Path: Pines, Point, 4
    segment Zigzag: Base, Col, 5
    segment Moraine: Col, Tarn, 1
    segment Ridge: Tarn, Top, 6
    card Paddle: Dock, Dune
    card Picnic: Dune, Pines
    card Sunset: Pines, Point
    card Coast: Dock, Point
    card Warm Up: Base, Col
    card Swim: Col, Tarn
    card Last Push: Tarn, Top
    card Ascent: Base, Top

    reward Paddle: 4
    reward Picnic: 5
    reward Sunset: 6
    reward Coast: 9
    reward Warm Up: 3
    reward Swim: 1
    reward Last Push: 4
    reward Ascent: 6
    """
  stdout = """
    hands: 6 overpaid, 0 even, 6 underpaid, 16 impossible

    profit  reward  cost  cards
         6      15     9  Sunset, Coast
         4       9     5  Paddle, Picnic
        -5       7    12  Warm Up, Last Push
        -5       7    12  Swim, Ascent
    """
  expect run_on(game, "payouts game --distinct --size 2") == report(stdout)
}

const two_rich_cards: [u8] = embed "../test/two_rich_cards.txt"

test "--distinct looks as far down the order as it has to" with scenarios {
  stdout = """
    hands: 2024 overpaid, 0 even, 0 underpaid, 0 impossible

    profit  reward  cost  cards
       388     410    22  C0, C1, C2
       169     180    11  C6, C10, C13
       165     180    15  C15, C20, C22
       163     180    17  C11, C14, C16
    """
  expect run_on(two_rich_cards, "payouts game --distinct --top 4") == report(stdout)
}

const thirty_cards: [u8] = embed "../test/thirty_cards.txt"

test "--distinct lists the worst underpaid hands, whatever cards the overpaid ones use"
    with scenarios {
  stdout = """
    hands: 1646 overpaid, 494 even, 1920 underpaid, 0 impossible

    profit  reward  cost  cards
        17      37    20  C1, C12, C26
        13      26    13  C9, C10, C28
        11      29    18  C0, C19, C27
        11      31    20  C18, C22, C25
        11      25    14  C21, C24, C29
        10      40    30  C13, C14, C15
         7      34    27  C2, C6, C7
         5      26    21  C3, C5, C11
         2      32    30  C4, C8, C23
       -10      31    41  C9, C14, C18
        -8      30    38  C0, C26, C27
        -7      33    40  C2, C25, C29
        -7      28    35  C3, C6, C12
        -7      31    38  C7, C21, C23
        -6      30    36  C10, C11, C13
        -5      35    40  C1, C4, C17
        -5      32    37  C15, C24, C28
        -4      29    33  C16, C19, C22
    """
  expect run_on(thirty_cards, "payouts game --distinct") == report(stdout)
}

test "with --distinct, a card may be in both lists, and --top only shortens each" with scenarios {
  stdout = """
    hands: 3 overpaid, 3 even, 9 underpaid, 0 impossible

    profit  reward  cost  cards
         2       9     7  Lake Day, Castaway
         1      14    13  Peak Bagger, High Tour
        -5      11    16  Castaway, High Tour
        -2      12    14  Peak Bagger, Lake Day
    """
  expect run_on(paid_valley(), "payouts game --distinct --size 2") == report(stdout)

  shortened = """
    hands: 3 overpaid, 3 even, 9 underpaid, 0 impossible

    profit  reward  cost  cards
         2       9     7  Lake Day, Castaway
        -5      11    16  Castaway, High Tour
    """
  expect run_on(paid_valley(), "payouts game --distinct --size 2 --top 1") == report(shortened)
}

test "an underpaid line uses up its cards for the later underpaid ones" with scenarios {
  stdout = """
    hands: 4 overpaid, 4 even, 2 underpaid, 5 impossible

    profit  reward  cost  cards
         3      16    13  Peak Bagger, High Tour
         1      10     9  Lake Day, Birdwatcher
        -3      10    13  Lake Day, High Tour
    """
  game = valley_paying([10, 4, 6, 6, 5, 6])
  expect run_on(game, "payouts game --distinct --size 2 --block Ferry") == report(stdout)
}

test "with --distinct, the columns fit the lines that are left" with scenarios {
  game = """
    places: A, B, C
    segment Near: A, B, 1
    segment Far: B, C, 4000000000
    card Rich: A, B
    card Poor: A, B
    card Dear: B, C
    reward Rich: 2
    """
  underpaid = """
    hands: 1 overpaid, 0 even, 2 underpaid, 0 impossible

         profit  reward        cost  cards
              1       2           1  Rich, Poor
    -4000000001       0  4000000001  Poor, Dear
    """
  passed_over = """
    hands: 2 overpaid, 1 even, 0 underpaid, 0 impossible

    profit  reward  cost  cards
         2       3     1  Rich, Poor
    """
  (poor, dear, stdout) = each((0, 0, underpaid), (1, 4_000_000_000, passed_over))
  paid = "{game}\nreward Poor: {poor}\nreward Dear: {dear}"
  expect run_on(paid, "payouts game --distinct --size 2") == with_warning(report(stdout))
}

test "--distinct refuses a missing reward, and a hand that's too large" with scenarios {
  expect run_on(valley_paying([6]), "payouts game --distinct")
    == complaint(1, `"Lake Day" has no reward`)
  expect run_on(paid_star(compass), "payouts game --distinct --size 2")
    == too_large(25, "North, East")
}

test "only payouts has --distinct" with scenarios {
  command = each("cards", "hand", "hands", "bargains", "losses", "rewards")
  refused = run_on(paid_valley(), "{command} game --distinct")
  expect refused.exit_code == 2 and refused.stdout == ""
  expect refused.stderr.contains("unknown option --distinct")
  expect run_on("", "payouts --help").stdout.contains("--distinct")
}

test "rewards works out what's fair before the file has any" with scenarios {
  stdout = """
    cost  hands  fair  reward  profit  card
      12     10   6.2       -       -  Peak Bagger
       4     10   3.4       -       -  Lake Day
       6     10   6.1       -       -  Hut to Hut
       9     10   4.1       -       -  Birdwatcher
       7     10   5.4       -       -  Castaway
       6     10   5.7       -       -  High Tour
    """
  expect run_on(valley, "rewards game") == report(stdout)
}

test "rewards leaves impossible hands out of its averages" with scenarios {
  stdout = """
          cost  hands  fair  reward  profit  card
            12      4   8.5       8    -0.8  Peak Bagger
             4      4   4.8       4    -1.0  Lake Day
             6      4   5.8       6    -0.3  Hut to Hut
             9      4   5.8       6    -0.3  Birdwatcher
    impossible      0     -       5       -  Castaway
             6      4   6.5       6    -0.8  High Tour
    """
  expect run_on(paid_valley(), "rewards game --size 2 --block Ferry") == report(stdout)
}

// The first island has a negative fair reward, the next two have one hand each, and the last none.
const islands = """
  # Four islands. The huts serve any two peaks, but no hut serves all three.
  places: Gate, Base, Hut A, Hut B, Hut C, Peak 1, Peak 2, Peak 3
  segment Drive: Gate, Base, 1
  segment A0: Base, Hut A, 5
  segment A1: Hut A, Peak 1, 5
  segment A2: Hut A, Peak 2, 5
  segment B0: Base, Hut B, 5
  segment B2: Hut B, Peak 2, 5
  segment B3: Hut B, Peak 3, 5
  segment C0: Base, Hut C, 5
  segment C1: Hut C, Peak 1, 5
  segment C3: Hut C, Peak 3, 5
  card Stroll: Gate, Base
  reward Stroll: 0
  card First: Gate, Peak 1
  card Second: Gate, Peak 2
  card Third: Gate, Peak 3
  reward Third: 9
  reward First: 8
  reward Second: 8

  places: Dock, Dune, Light
  segment Sand: Dock, Dune, 4294967295
  segment Spit: Dune, Light, 4294967294
  card Beach: Dock, Dune
  card Point: Dune, Light
  card Shore: Dock, Light
  reward Beach: 4294967295
  reward Point: 4294967295
  reward Shore: 4294967295

  places: Mill, Weir, Pond
  segment Race: Mill, Weir, 2
  segment Bank: Weir, Pond, 3
  card Miller: Mill, Weir
  card Angler: Weir, Pond
  card Heron: Mill, Pond
  reward Miller: 1
  reward Heron: 4

  places: Rock, Nest
  segment Ledge: Rock, Nest, 3
  card Puffin: Rock, Nest
  reward Puffin: 7
  card Swimmer: Dock, Rock
  """

test "rewards treats each island by itself" with scenarios {
  stdout = """
          cost  hands          fair      reward        profit  card
             1      3          -1.3           0           0.7  Stroll
            11      3           8.7           8           0.0  First
            11      3           8.7           8           0.0  Second
            11      3           8.7           9           0.3  Third
    4294967295      1  2863311529.7  4294967295  4294967296.0  Beach
    4294967294      1  2863311529.7  4294967295  4294967296.0  Point
    8589934589      1  2863311529.7  4294967295  4294967296.0  Shore
             2      1           1.7           1             -  Miller
             3      1           1.7           -             -  Angler
             5      1           1.7           4             -  Heron
             3      0             -           7             -  Puffin
    impossible      0             -           -             -  Swimmer
    """
  expect run_on(islands, "rewards game") == with_warning(report(stdout))
}

test "rewards rounds halves away from zero, and never prints -0.0" with scenarios {
  game = """
    places: P0, P1, P2, P3, P4, P5
    segment S0: P0, P1, 1
    segment S1: P1, P2, 3
    segment S2: P2, P3, 2
    segment S3: P3, P4, 4
    segment S4: P4, P5, 3
    card C0: P2, P4
    card C1: P2, P5
    card C2: P3, P4
    card C3: P0, P2
    card C4: P1, P4
    card C5: P2, P3
    card C6: P4, P5
    card C7: P0, P1
    card C8: P0, P5
    reward C0: 3
    reward C1: 4
    reward C2: 3
    reward C3: 4
    reward C4: 4
    reward C5: 3
    reward C6: 4
    reward C7: 4
    reward C8: 6
    """
  stdout = """
    cost  hands  fair  reward  profit  card
       6     28   2.9       3     0.1  C0
       9     28   4.4       4    -0.3  C1
       4     28   2.9       3     0.1  C2
       4     28   4.1       4     0.0  C3
       9     28   3.8       4     0.2  C4
       2     28   2.7       3     0.2  C5
       3     28   4.4       4    -0.3  C6
       1     28   4.1       4     0.0  C7
      13     28   5.7       6     0.3  C8
    """
  expect run_on(game, "rewards game") == report(stdout)
}

test "in hands of one, a card's fair reward is its cost, and it needs no other's" with scenarios {
  stdout = """
          cost  hands  fair  reward  profit  card
            12      1  12.0       8    -4.0  Peak Bagger
             4      1   4.0       4     0.0  Lake Day
             6      1   6.0       -       -  Hut to Hut
             9      1   9.0       -       -  Birdwatcher
    impossible      0     -       -       -  Castaway
             6      1   6.0       -       -  High Tour
    """
  expect run_on(valley_paying([8, 4]), "rewards game --size 1 -b Ferry") == report(stdout)
}

test "large costs get a warning, and the same report" with scenarios {
  command = each("hands", "bargains", "losses", "rewards", "payouts", "payouts --distinct")
  quiet = run_on(valley_costing(65_533), "{command} game")
  expect quiet.exit_code == 0 and quiet.stderr == ""
  expect run_on(valley_costing(65_534), "{command} game") == with_warning(quiet)
  expect run_on(valley_costing(65_534), "{command} game --block Dear") == quiet
}

test "cards and hand never warn of large costs" with scenarios {
  found = run_on(valley_costing(1_000_000), each("cards game", "hand game Castaway"))
  expect found.exit_code == 0 and found.stderr == ""
}

test "nor does a command that's refused" with scenarios {
  dear: List<Text> = ["segment Dear: P1, P2, 1000000"]
  command = each("hands", "bargains", "losses", "rewards", "payouts")
  paid = with_lines(paid_star(compass + ["Pair: P1, P2"]), dear)
  expect run_on(paid, "{command} game --size 2") == too_large(25, "North, East")

  big = with_lines(star(cut_and_big), dear)
  expect run_on(big, "{command} game") == complaint(2, "--size is 3, but the deck has 2 cards")
  if command == "bargains" or command == "rewards" {
    expect run_on(big, "{command} game --size 2 --block S26") == too_large(25, "Big")
  } else if command == "payouts" {
    expect run_on(big, "payouts game --size 2") == complaint(1, `"Cut" has no reward`)
  }
}

// The maps have more segments than places, or fewer, and their costs add up to about the limit.
test "a report warns just if the dearest open segments add up to 65,534" (seed: u64)
    with scenarios {
  var rng = random.new(seed)
  places = 3 + rng.below(4)
  costs = List.filled_by(1 + rng.below(7), _ => rng.below(2 * 65_534 / (places - 1)))
  var game = "places: {span(1, places)}\ncard Only: P1, P2\nreward Only: 1\n"
  for i, cost in costs {
    game.add("segment S{i}: P{1 + i % places}, P{1 + (i + 1) % places}, {cost}\n")
  }

  blocked = rng.below(costs.size)
  var open = copy costs
  open.remove(blocked)
  dearest = open.sorted_by(cost => -cost).first_items(places - 1).sum()
  command = ["hands", "bargains", "losses", "rewards", "payouts"][rng.below(5)]
  found = run_on(game, "{command} game --size 1 --block S{blocked}")
  quiet = CommandResult { stdout: found.stdout }
  expect found == if dearest >= 65_534 { with_warning(quiet) } else { quiet }
}
