// The rewards command.
import server/scenarios
import ./games { paid_valley, valley, valley_paying }
import ./running { report, run_on, with_warning }

test "rewards works out what's fair before the file has any" with scenarios {
  stdout = """
    cost  hands  fair  reward  profit  card
      12     10   6.2       -       -  Peak Bagger
       4     10   3.4       -       -  Lake Day
       6     10   6.1       -       -  Hut to Hut
       9     10   4.1       -       -  Birdwatcher
       7     10   5.4       -       -  Castaway
       6     10   5.7       -       -  High Tour
    """
  expect run_on(valley, "rewards game") == report(stdout)
}

test "rewards leaves impossible hands out of its averages" with scenarios {
  stdout = """
          cost  hands  fair  reward  profit  card
            12      4   8.5       8    -0.8  Peak Bagger
             4      4   4.8       4    -1.0  Lake Day
             6      4   5.8       6    -0.3  Hut to Hut
             9      4   5.8       6    -0.3  Birdwatcher
    impossible      0     -       5       -  Castaway
             6      4   6.5       6    -0.8  High Tour
    """
  expect run_on(paid_valley(), "rewards game --size 2 --block Ferry") == report(stdout)
}

test "in hands of one, a card's fair reward is its cost, and it needs no other's" with scenarios {
  stdout = """
          cost  hands  fair  reward  profit  card
            12      1  12.0       8    -4.0  Peak Bagger
             4      1   4.0       4     0.0  Lake Day
             6      1   6.0       -       -  Hut to Hut
             9      1   9.0       -       -  Birdwatcher
    impossible      0     -       -       -  Castaway
             6      1   6.0       -       -  High Tour
    """
  expect run_on(valley_paying([8, 4]), "rewards game --size 1 -b Ferry") == report(stdout)
}

// The first island has a negative fair reward, the next two have one hand each, and the last none.
const islands = """
  # Four islands. The huts serve any two peaks, but no hut serves all three.
  places: Gate, Base, Hut A, Hut B, Hut C, Peak 1, Peak 2, Peak 3
  segment Drive: Gate, Base, 1
  segment A0: Base, Hut A, 5
  segment A1: Hut A, Peak 1, 5
  segment A2: Hut A, Peak 2, 5
  segment B0: Base, Hut B, 5
  segment B2: Hut B, Peak 2, 5
  segment B3: Hut B, Peak 3, 5
  segment C0: Base, Hut C, 5
  segment C1: Hut C, Peak 1, 5
  segment C3: Hut C, Peak 3, 5
  card Stroll: Gate, Base
  reward Stroll: 0
  card First: Gate, Peak 1
  card Second: Gate, Peak 2
  card Third: Gate, Peak 3
  reward Third: 9
  reward First: 8
  reward Second: 8

  places: Dock, Dune, Light
  segment Sand: Dock, Dune, 4294967295
  segment Spit: Dune, Light, 4294967294
  card Beach: Dock, Dune
  card Point: Dune, Light
  card Shore: Dock, Light
  reward Beach: 4294967295
  reward Point: 4294967295
  reward Shore: 4294967295

  places: Mill, Weir, Pond
  segment Race: Mill, Weir, 2
  segment Bank: Weir, Pond, 3
  card Miller: Mill, Weir
  card Angler: Weir, Pond
  card Heron: Mill, Pond
  reward Miller: 1
  reward Heron: 4

  places: Rock, Nest
  segment Ledge: Rock, Nest, 3
  card Puffin: Rock, Nest
  reward Puffin: 7
  card Swimmer: Dock, Rock
  """

test "rewards treats each island by itself" with scenarios {
  stdout = """
          cost  hands          fair      reward        profit  card
             1      3          -1.3           0           0.7  Stroll
            11      3           8.7           8           0.0  First
            11      3           8.7           8           0.0  Second
            11      3           8.7           9           0.3  Third
    4294967295      1  2863311529.7  4294967295  4294967296.0  Beach
    4294967294      1  2863311529.7  4294967295  4294967296.0  Point
    8589934589      1  2863311529.7  4294967295  4294967296.0  Shore
             2      1           1.7           1             -  Miller
             3      1           1.7           -             -  Angler
             5      1           1.7           4             -  Heron
             3      0             -           7             -  Puffin
    impossible      0             -           -             -  Swimmer
    """
  expect run_on(islands, "rewards game") == with_warning(report(stdout))
}

test "rewards rounds halves away from zero, and never prints -0.0" with scenarios {
  game = """
    places: P0, P1, P2, P3, P4, P5
    segment S0: P0, P1, 1
    segment S1: P1, P2, 3
    segment S2: P2, P3, 2
    segment S3: P3, P4, 4
    segment S4: P4, P5, 3
    card C0: P2, P4
    card C1: P2, P5
    card C2: P3, P4
    card C3: P0, P2
    card C4: P1, P4
    card C5: P2, P3
    card C6: P4, P5
    card C7: P0, P1
    card C8: P0, P5
    reward C0: 3
    reward C1: 4
    reward C2: 3
    reward C3: 4
    reward C4: 4
    reward C5: 3
    reward C6: 4
    reward C7: 4
    reward C8: 6
    """
  stdout = """
    cost  hands  fair  reward  profit  card
       6     28   2.9       3     0.1  C0
       9     28   4.4       4    -0.3  C1
       4     28   2.9       3     0.1  C2
       4     28   4.1       4     0.0  C3
       9     28   3.8       4     0.2  C4
       2     28   2.7       3     0.2  C5
       3     28   4.4       4    -0.3  C6
       1     28   4.1       4     0.0  C7
      13     28   5.7       6     0.3  C8
    """
  expect run_on(game, "rewards game") == report(stdout)
}
