// The payouts command, and then its option --distinct.
import server/scenarios
import ./games { compass, paid_star, paid_valley, valley_paying }
import ./running { complaint, report, run_on, too_large, with_warning }

test "payouts counts every hand, and lists the most overpaid and underpaid" with scenarios {
  stdout = """
    hands: 2 overpaid, 3 even, 5 underpaid, 5 impossible

    profit  reward  cost  cards
         1      14    13  Peak Bagger, High Tour
         1      10     9  Lake Day, Birdwatcher
        -3      10    13  Lake Day, High Tour
        -2      12    14  Peak Bagger, Lake Day
    """
  expect run_on(paid_valley(), "payouts game --size 2 --top 2 --block Ferry") == report(stdout)
}

test "payouts prints only the count if there's no hand to list" with scenarios {
  (options, stdout) = each(
    ("--size 1", "hands: 0 overpaid, 6 even, 0 underpaid, 0 impossible"),
    ("--size 6 -b Ferry", "hands: 0 overpaid, 0 even, 0 underpaid, 1 impossible"),
  )
  expect run_on(valley_paying([12, 4, 6, 9, 7, 6]), "payouts game {options}") == report(stdout)
}

test "payouts needs a reward even for a card that has no hands" with scenarios {
  expected = complaint(1, `"Castaway" has no reward`)
  expect run_on(valley_paying([8, 4, 6, 6]), "payouts game -b Ferry") == expected
}

test "--distinct passes over a hand that shares a card with an earlier line" with scenarios {
  stdout = """
    hands: 13 overpaid, 2 even, 0 underpaid, 0 impossible

    profit  reward  cost  cards
         6      19    13  Peak Bagger, High Tour
         6      13     7  Lake Day, Castaway
         3      15    12  Hut to Hut, Birdwatcher
    """
  game = valley_paying([11, 5, 7, 8, 8, 8])
  expect run_on(game, "payouts game --distinct --size 2") == report(stdout)
}

test "--distinct passes over underpaid hands too, and works with --block" with scenarios {
  stdout = """
    hands: 0 overpaid, 0 even, 10 underpaid, 5 impossible

    profit  reward  cost  cards
       -10       4    14  Peak Bagger, Lake Day
        -9       4    13  Birdwatcher, High Tour
    """
  game = valley_paying([3, 1, 2, 2, 9, 2])
  expect run_on(game, "payouts game --distinct --size 2 --block Ferry") == report(stdout)
}

test "an underpaid line uses up its cards for the later underpaid ones" with scenarios {
  stdout = """
    hands: 4 overpaid, 4 even, 2 underpaid, 5 impossible

    profit  reward  cost  cards
         3      16    13  Peak Bagger, High Tour
         1      10     9  Lake Day, Birdwatcher
        -3      10    13  Lake Day, High Tour
    """
  game = valley_paying([10, 4, 6, 6, 5, 6])
  expect run_on(game, "payouts game --distinct --size 2 --block Ferry") == report(stdout)
}

test "with --distinct, a card may be in both lists, and --top only shortens each" with scenarios {
  stdout = """
    hands: 3 overpaid, 3 even, 9 underpaid, 0 impossible

    profit  reward  cost  cards
         2       9     7  Lake Day, Castaway
         1      14    13  Peak Bagger, High Tour
        -5      11    16  Castaway, High Tour
        -2      12    14  Peak Bagger, Lake Day
    """
  expect run_on(paid_valley(), "payouts game --distinct --size 2") == report(stdout)

  shortened = """
    hands: 3 overpaid, 3 even, 9 underpaid, 0 impossible

    profit  reward  cost  cards
         2       9     7  Lake Day, Castaway
        -5      11    16  Castaway, High Tour
    """
  expect run_on(paid_valley(), "payouts game --distinct --size 2 --top 1") == report(shortened)
}

test "an even hand is never listed in place of one that's passed over" with scenarios {
  stdout = """
    hands: 19 overpaid, 1 even, 0 underpaid, 0 impossible

    profit  reward  cost  cards
        13      28    15  Peak Bagger, Lake Day, Birdwatcher
    """
  game = valley_paying([12, 6, 6, 10, 7, 6])
  expect run_on(game, "payouts game --distinct") == report(stdout)
}

test "with hands of one card, --distinct passes over none" with scenarios {
  stdout = """
    hands: 2 overpaid, 2 even, 2 underpaid, 0 impossible

    profit  reward  cost  cards
         2      14    12  Peak Bagger
         1      10     9  Birdwatcher
        -3       3     6  Hut to Hut
        -2       5     7  Castaway
    """
  game = valley_paying([14, 4, 3, 10, 5, 6])
  expect run_on(game, "payouts game --size 1 --distinct") == report(stdout)
}

test "--distinct lists both sides, and an impossible hand uses up no card" with scenarios {
  game = """
    places: Dock, Dune, Pines, Point, Base, Col, Tarn, Top
    segment Beach Walk: Dock, Dune, 2
    segment Sand Track: Dune, Pines, 3
    segment Cliff Path: Pines, Point, 4
    segment Zigzag: Base, Col, 5
    segment Moraine: Col, Tarn, 1
    segment Ridge: Tarn, Top, 6
    card Paddle: Dock, Dune
    card Picnic: Dune, Pines
    card Sunset: Pines, Point
    card Coast: Dock, Point
    card Warm Up: Base, Col
    card Swim: Col, Tarn
    card Last Push: Tarn, Top
    card Ascent: Base, Top

    reward Paddle: 4
    reward Picnic: 5
    reward Sunset: 6
    reward Coast: 9
    reward Warm Up: 3
    reward Swim: 1
    reward Last Push: 4
    reward Ascent: 6
    """
  stdout = """
    hands: 6 overpaid, 0 even, 6 underpaid, 16 impossible

    profit  reward  cost  cards
         6      15     9  Sunset, Coast
         4       9     5  Paddle, Picnic
        -5       7    12  Warm Up, Last Push
        -5       7    12  Swim, Ascent
    """
  expect run_on(game, "payouts game --distinct --size 2") == report(stdout)
}

const two_rich_cards: [u8] = embed "../../test/two_rich_cards.txt"

test "--distinct looks as far down the order as it has to" with scenarios {
  stdout = """
    hands: 2024 overpaid, 0 even, 0 underpaid, 0 impossible

    profit  reward  cost  cards
       388     410    22  C0, C1, C2
       169     180    11  C6, C10, C13
       165     180    15  C15, C20, C22
       163     180    17  C11, C14, C16
    """
  expect run_on(two_rich_cards, "payouts game --distinct --top 4") == report(stdout)
}

const thirty_cards: [u8] = embed "../../test/thirty_cards.txt"

test "--distinct lists the worst underpaid hands, whatever cards the overpaid ones use"
    with scenarios {
  stdout = """
    hands: 1646 overpaid, 494 even, 1920 underpaid, 0 impossible

    profit  reward  cost  cards
        17      37    20  C1, C12, C26
        13      26    13  C9, C10, C28
        11      29    18  C0, C19, C27
        11      31    20  C18, C22, C25
        11      25    14  C21, C24, C29
        10      40    30  C13, C14, C15
         7      34    27  C2, C6, C7
         5      26    21  C3, C5, C11
         2      32    30  C4, C8, C23
       -10      31    41  C9, C14, C18
        -8      30    38  C0, C26, C27
        -7      33    40  C2, C25, C29
        -7      28    35  C3, C6, C12
        -7      31    38  C7, C21, C23
        -6      30    36  C10, C11, C13
        -5      35    40  C1, C4, C17
        -5      32    37  C15, C24, C28
        -4      29    33  C16, C19, C22
    """
  expect run_on(thirty_cards, "payouts game --distinct") == report(stdout)
}

test "with --distinct, the columns fit the lines that are left" with scenarios {
  game = """
    places: A, B, C
    segment Near: A, B, 1
    segment Far: B, C, 4000000000
    card Rich: A, B
    card Poor: A, B
    card Dear: B, C
    reward Rich: 2
    """
  underpaid = """
    hands: 1 overpaid, 0 even, 2 underpaid, 0 impossible

         profit  reward        cost  cards
              1       2           1  Rich, Poor
    -4000000001       0  4000000001  Poor, Dear
    """
  passed_over = """
    hands: 2 overpaid, 1 even, 0 underpaid, 0 impossible

    profit  reward  cost  cards
         2       3     1  Rich, Poor
    """
  (poor, dear, stdout) = each((0, 0, underpaid), (1, 4_000_000_000, passed_over))
  paid = "{game}\nreward Poor: {poor}\nreward Dear: {dear}"
  expect run_on(paid, "payouts game --distinct --size 2") == with_warning(report(stdout))
}

test "--distinct refuses a missing reward, and a hand that's too large" with scenarios {
  expect run_on(valley_paying([6]), "payouts game --distinct")
    == complaint(1, `"Lake Day" has no reward`)
  expect run_on(paid_star(compass), "payouts game --distinct --size 2")
    == too_large(25, "North, East")
}
