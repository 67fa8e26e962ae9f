// What the command line and the file may hold, and which mistake is reported first.
import server/scenarios
import ./games { compass, paid_valley, span, star, valley, valley_paying, with_lines }
import ./running { complaint, report, run_on, too_large }

test "spaces around a name on the command line don't count" with scenarios {
  (before, after) = each((" ", ""), ("", " "), ("\u{a0}", "\u{a0}"))
  expected = run_on(valley, "hand game Castaway --block Boardwalk")
  expect expected.exit_code == 0
  expect run_on(valley, "hand game '{before}Castaway{after}' --block Boardwalk") == expected
  expect run_on(valley, "hand game Castaway --block '{before}Boardwalk{after}'") == expected
}

test "nor do a byte-order mark and CR LF in the file" with scenarios {
  game = concat(["\u{feff}", valley.replace("\n", "\r\n")])
  stdout = """
          cost  cards
            21  Peak Bagger, Lake Day, Hut to Hut, Birdwatcher, Castaway
            20  Peak Bagger, Lake Day, Hut to Hut, Birdwatcher, High Tour
            21  Peak Bagger, Lake Day, Hut to Hut, Castaway, High Tour
            20  Peak Bagger, Lake Day, Birdwatcher, Castaway, High Tour
            21  Peak Bagger, Hut to Hut, Birdwatcher, Castaway, High Tour
            21  Lake Day, Hut to Hut, Birdwatcher, Castaway, High Tour
    """
  expect run_on(game, "hands game --size 5 --block ' Mill Path '") == report(stdout)
}

test "each mistake on the command line has its message and exit code" with scenarios {
  (game, arguments, message) = each(
    ("".bytes, "hands game", "--size is 3, but the deck has 0 cards"),
    (valley, "rewards game --size 7", "--size is 7, but the deck has 6 cards"),
    (valley, "cards x", `"x": no such file or folder`),
    (valley, "cards game -b Tunnel", `no segment is named "Tunnel"`),
    (valley, "hand game Joker", `no card is named "Joker"`),
    (valley, "hand game Castaway Castaway", `"Castaway" is in the hand twice`),
  )
  expect run_on(game, arguments) == complaint(2, message)
}

test "a count below 1 is refused, and a huge --top lists everything" with scenarios {
  refused = run_on(valley, "bargains game {each("--size", "--top")} 0")
  expect refused.exit_code == 2 and refused.stdout == ""
  command = each("bargains", "losses")
  expect run_on(valley, "{command} game --top {Int.max_value()}")
    == run_on(valley, "{command} game --top 100")
}

test "only payouts has --distinct" with scenarios {
  command = each("cards", "hand", "hands", "bargains", "losses", "rewards")
  refused = run_on(paid_valley(), "{command} game --distinct")
  expect refused.exit_code == 2 and refused.stdout == ""
  expect refused.stderr.contains("unknown option --distinct")
  expect run_on("", "payouts --help").stdout.contains("--distinct")
}

test "each mistake in the file has its message and exit code" with scenarios {
  expect run_on("places: A, B\n\ncard C: A, D\n", "cards game")
    == complaint(1, `line 3: "D" isn't on an earlier "places:" line`)
  expect run_on(star(["All: {span(1, 25)}"]), "cards game") == too_large(25, "All")
}

test "a mistake in a reward is reported with its line" with scenarios {
  (line, message) = each(
    ("reward Lake Day: 4", `"Lake Day" already has a reward`),
    ("reward Joker: 4", `"Joker" isn't a card from an earlier line`),
    ("rewards Joker: 4", `expected "places:", "segment NAME:", "card NAME:" or "reward NAME:"`),
  )
  expect run_on(with_lines(paid_valley(), [line]), "cards game")
    == complaint(1, "line 31: {message}")
}

test "a reward of 0 is a reward, and one below that is a mistake" with scenarios {
  (game, message) = each(
    (
      with_lines(valley_paying([0]), ["reward Peak Bagger: 0"]),
      `"Peak Bagger" already has a reward`,
    ),
    (valley_paying([0, -1]), `the reward "-1" isn't a whole number from 0 to 4294967295`),
  )
  expect run_on(game, "cards game") == complaint(1, "line 26: {message}")
}

test "a mistake is reported before a hand that's too large" with scenarios {
  (extra, arguments, exit_code, message) = each(
    ("Typo: P1", "hand game West North", u8(1), "line 32: a card needs at least two sites"),
    ("Pair: P1, P2", "hand game West North Joker", 2, `no card is named "Joker"`),
    ("Pair: P1, P2", "hand game West North -b Tunnel", 2, `no segment is named "Tunnel"`),
    ("Pair: P1, P2", "bargains game --size 6", 2, "--size is 6, but the deck has 5 cards"),
  )
  expect run_on(star(compass + [extra]), arguments) == complaint(exit_code, message)
}

test "a missing reward comes after a mistake, and before a hand that's too large" with scenarios {
  (options, exit_code, message) = each(
    ("--size 4", u8(2), "--size is 4, but the deck has 3 cards"),
    ("--size 2 -b Tunnel", 2, `no segment is named "Tunnel"`),
    ("--size 2", 1, `"East" has no reward`),
  )
  cards: List<Text> = ["North: {span(1, 13)}", "East: {span(14, 25)}", "Short: P1, P2"]
  game = with_lines(star(cards), ["reward North: 13"])
  expect run_on(game, "payouts game {options}") == complaint(exit_code, message)
}
