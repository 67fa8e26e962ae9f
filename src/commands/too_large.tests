// Which hands are refused for having too many sites, and which aren't.
import server/scenarios
import ./games { compass, cut_and_big, paid_star, span, star }
import ./running { report, run_on, too_large }

test "cards names the first card that's too large" with scenarios {
  cards: List<Text> = ["Most: {span(1, 24)}", "All: {span(1, 26)}", "Nearly: {span(1, 25)}"]
  expect run_on(star(cards), "cards game") == too_large(26, "All")
}

test "hand names the cards of a hand that's too large, in the order given" with scenarios {
  expect run_on(star(compass), "hand game West North") == too_large(26, "West, North")
}

test "a report names the first hand that's too large, and prints nothing" with scenarios {
  command = each("hands", "bargains", "losses", "rewards")
  expect run_on(star(compass), "{command} game --size 2") == too_large(25, "North, East")
}

test "a site that cards share counts once in a refusal" with scenarios {
  cards = compass[..2] + ["Pair: P1, P13", "Far: P25, P26"]
  expect run_on(star(cards), "bargains game") == too_large(26, "North, South, Far")
}

test "a refusal passes over a hand that a block makes impossible" with scenarios {
  cards = compass[..3] + ["West: {span(13, 24)}, P26"]
  expect run_on(star(cards), "losses game --size 2 --block S25") == too_large(25, "North, West")
}

test "bargains and rewards name a card that's too large alone, but only if no hand is"
    with scenarios {
  (with_pair, expected) = each((false, too_large(25, "Big")), (true, too_large(25, "Big, Pair")))
  var cards = copy cut_and_big
  if with_pair { cards.push("Pair: P1, P2") }
  expect run_on(star(cards), "{each("bargains", "rewards")} game --size 2 --block S26") == expected
}

test "hands and losses don't price a card alone, so they don't refuse one" with scenarios {
  (command, stdout) = each(
    ("hands", "      cost  cards\nimpossible  Cut, Big"),
    ("losses", "No segment's loss changes the price of a hand."),
  )
  expect run_on(star(cut_and_big), "{command} game --size 2 --block S26") == report(stdout)
}

test "payouts refuses a hand that's too large, but not a card" with scenarios {
  stdout = "hands: 0 overpaid, 0 even, 0 underpaid, 1 impossible"
  (cards, expected) = each((compass, too_large(25, "North, East")), (cut_and_big, report(stdout)))
  expect run_on(paid_star(cards), "payouts game --size 2 --block S26") == expected
}

test "hand labels one that can't be connected, however many sites it has" with scenarios {
  stdout = "cards: North, West\nsites: {span(1, 26)}\ncost: impossible"
  expect run_on(star(compass), "hand game North West --block S26") == report(stdout)
}

test "hands labels a hand with too many sites that can't be connected" with scenarios {
  set_time_limit(120s)
  cards: List<Text> = ["North: {span(1, 13)}", "South: {span(14, 26)}", "Pair: P1, P2"]
  stdout = """
          cost  cards
    impossible  North, South
            13  North, Pair
    impossible  South, Pair
    """
  expect run_on(star(cards), "hands game --size 2 --block S26") == report(stdout)
}

test "large cards aren't refused if they share enough sites" with scenarios {
  set_time_limit(120s)
  cards: List<Text> = [
    "Long: {span(1, 13)}",
    "Twin: {span(1, 12)}, P14",
    "A: {span(15, 17)}",
    "B: {span(18, 20)}",
    "C: {span(21, 23)}",
    "D: {span(24, 26)}",
  ]
  stdout = """
          cost  cards
            14  Long, Twin
            16  Long, A
            16  Long, B
            16  Long, C
            16  Long, D
            16  Twin, A
            16  Twin, B
            16  Twin, C
            16  Twin, D
             6  A, B
             6  A, C
             6  A, D
             6  B, C
             6  B, D
             6  C, D
    """
  expect run_on(star(cards), "hands game --size 2") == report(stdout)
}
