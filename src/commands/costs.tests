// The five commands that report costs: cards, hand, hands, bargains and losses.
import server/scenarios
import ./games { paid_valley, valley }
import ./running { report, run_on }

test "cards prices each card, and labels one that a block cuts off" with scenarios {
  stdout = """
          cost  card         network
            12  Peak Bagger  Skyline 4 + Goat Track 6 + Pine Walk 2
             4  Lake Day     Boardwalk 2 + Mill Path 2
            13  Hut to Hut   Scree Run 2 + Goat Track 6 + Mill Path 2 + Berry Lane 3
            10  Birdwatcher  Mill Path 2 + Boardwalk 2 + Goat Track 6
    impossible  Castaway
             6  High Tour    Skyline 4 + Scree Run 2
    """
  expect run_on(valley, "cards game --block Ferry -b Switchbacks") == report(stdout)
}

test "an empty game has nothing to price" with scenarios {
  expect run_on("", "cards game") == report("cost  card  network")
}

test "hand shows one network for all of its cards" with scenarios {
  stdout = """
    cards: Castaway, Hut to Hut
    sites: Trailhead, Lost Cove, Bear Hollow, Granite Hut
    cost: 13

    cost  segment      from         to
       3  Switchbacks  Crossroads   Granite Hut
       3  Berry Lane   Bear Hollow  Crossroads
       2  Boardwalk    Crossroads   Fern Lake
       1  Ferry        Fern Lake    Lost Cove
       2  Mill Path    Alder Camp   Crossroads
       2  Pine Walk    Trailhead    Alder Camp
    """
  expect run_on(valley, "hand game Castaway 'Hut to Hut'") == report(stdout)
}

test "an impossible hand has no price and no network" with scenarios {
  stdout = """
    cards: Castaway, Lake Day
    sites: Trailhead, Lost Cove, Alder Camp, Fern Lake
    cost: impossible
    """
  expect run_on(valley, "hand game Castaway 'Lake Day' --block Ferry") == report(stdout)
}

test "hands prices every hand of a size" with scenarios {
  stdout = """
          cost  cards
    impossible  Peak Bagger, Lake Day, Hut to Hut, Birdwatcher, Castaway
            18  Peak Bagger, Lake Day, Hut to Hut, Birdwatcher, High Tour
    impossible  Peak Bagger, Lake Day, Hut to Hut, Castaway, High Tour
    impossible  Peak Bagger, Lake Day, Birdwatcher, Castaway, High Tour
    impossible  Peak Bagger, Hut to Hut, Birdwatcher, Castaway, High Tour
    impossible  Lake Day, Hut to Hut, Birdwatcher, Castaway, High Tour
    """
  expect run_on(valley, "hands game --size 5 --block Ferry") == report(stdout)
}

test "bargains lists the largest savings" with scenarios {
  stdout = """
    saving  cost  apart  cards
         6    15     21  Peak Bagger, Birdwatcher
         5    13     18  Peak Bagger, High Tour
         4     7     11  Lake Day, Castaway
    """
  expect run_on(valley, "bargains game --size 2 --top 3") == report(stdout)
}

test "one card is never a bargain" with scenarios {
  expect run_on(valley, "bargains game --size 1")
    == report("No hand costs less than its cards do apart.")
}

test "losses puts impossible hands before dearer ones" with scenarios {
  stdout = """
    impossible  dearer  total extra  worst extra  segment
             1       0            -            -  Ferry
             0       3           12            6  Mill Path
             0       3           12            5  Boardwalk
    """
  expect run_on(valley, "losses game --size 1 --top 3") == report(stdout)
}

test "a hand that's already impossible isn't counted as a loss" with scenarios {
  expect run_on(valley, "losses game --size 6 -b Ferry")
    == report("No segment's loss changes the price of a hand.")
}

test "rewards in the file change no report of costs" with scenarios {
  arguments = each("cards game", "hand game Castaway", "hands game", "bargains game", "losses game")
  expected = run_on(valley, arguments)
  expect expected.exit_code == 0 and run_on(paid_valley(), arguments) == expected
}
