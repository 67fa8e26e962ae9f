// The five commands that report costs: cards, hand, hands, bargains and losses.
import server/scenarios
import ./games { paid_valley, valley, with_lines }
import ./running { report, run_on }

// The island is a piece of the map by itself, so Swimmer can't be connected.
fn valley_and_island() -> List<u8> {
  with_lines(valley, [
    "places: Dock, Dune, Light, Reef",
    "segment Sand: Dock, Dune, 3",
    "segment Spit: Dune, Light, 4",
    "segment Causeway: Light, Reef, 2",
    "segment Tide Line: Dock, Light, 6",
    "card Beach: Dock, Dune",
    "card Long Shore: Dock, Reef",
    "card Point: Dune, Light, Reef",
    "card Swimmer: Dock, Lost Cove",
  ])
}

test "cards prices each card, and labels one that a block cuts off" with scenarios {
  stdout = """
          cost  card         network
            12  Peak Bagger  Skyline 4 + Goat Track 6 + Pine Walk 2
             4  Lake Day     Boardwalk 2 + Mill Path 2
            13  Hut to Hut   Scree Run 2 + Goat Track 6 + Mill Path 2 + Berry Lane 3
            10  Birdwatcher  Mill Path 2 + Boardwalk 2 + Goat Track 6
    impossible  Castaway
             6  High Tour    Skyline 4 + Scree Run 2
    """
  expect run_on(valley, "cards game --block Ferry -b Switchbacks") == report(stdout)
}

test "a block leaves alone the cards that don't need the segment" with scenarios {
  stdout = """
          cost  card         network
            12  Peak Bagger  Skyline 4 + Goat Track 6 + Pine Walk 2
             4  Lake Day     Boardwalk 2 + Mill Path 2
             6  Hut to Hut   Switchbacks 3 + Berry Lane 3
             9  Birdwatcher  Mill Path 2 + Boardwalk 2 + Switchbacks 3 + Scree Run 2
    impossible  Castaway
             6  High Tour    Skyline 4 + Scree Run 2
    """
  expect run_on(valley, "cards game --block Ferry") == report(stdout)
}

test "an empty game has nothing to price" with scenarios {
  expect run_on("", "cards game") == report("cost  card  network")
}

test "hand shows one network for all of its cards" with scenarios {
  stdout = """
    cards: Castaway, Hut to Hut
    sites: Trailhead, Lost Cove, Bear Hollow, Granite Hut
    cost: 13

    cost  segment      from         to
       3  Switchbacks  Crossroads   Granite Hut
       3  Berry Lane   Bear Hollow  Crossroads
       2  Boardwalk    Crossroads   Fern Lake
       1  Ferry        Fern Lake    Lost Cove
       2  Mill Path    Alder Camp   Crossroads
       2  Pine Walk    Trailhead    Alder Camp
    """
  expect run_on(valley, "hand game Castaway 'Hut to Hut'") == report(stdout)
}

test "hand goes around a blocked segment" with scenarios {
  stdout = """
    cards: Lake Day, High Tour
    sites: Alder Camp, Fern Lake, Eagle Ridge, Granite Hut, Summit
    cost: 18

    cost  segment      from         to
       4  Skyline      Eagle Ridge  Summit
       2  Scree Run    Granite Hut  Eagle Ridge
       3  Switchbacks  Crossroads   Granite Hut
       3  Berry Lane   Bear Hollow  Crossroads
       4  Marsh Way    Bear Hollow  Fern Lake
       2  Mill Path    Alder Camp   Crossroads
    """
  expect run_on(valley, "hand game 'Lake Day' 'High Tour' --block Boardwalk") == report(stdout)
}

test "an impossible hand has no price and no network" with scenarios {
  stdout = """
    cards: Castaway, Lake Day
    sites: Trailhead, Lost Cove, Alder Camp, Fern Lake
    cost: impossible
    """
  expect run_on(valley, "hand game Castaway 'Lake Day' --block Ferry") == report(stdout)
}

test "hands prices every hand of a size" with scenarios {
  stdout = """
          cost  cards
    impossible  Peak Bagger, Lake Day, Hut to Hut, Birdwatcher, Castaway
            18  Peak Bagger, Lake Day, Hut to Hut, Birdwatcher, High Tour
    impossible  Peak Bagger, Lake Day, Hut to Hut, Castaway, High Tour
    impossible  Peak Bagger, Lake Day, Birdwatcher, Castaway, High Tour
    impossible  Peak Bagger, Hut to Hut, Birdwatcher, Castaway, High Tour
    impossible  Lake Day, Hut to Hut, Birdwatcher, Castaway, High Tour
    """
  expect run_on(valley, "hands game --size 5 --block Ferry") == report(stdout)
}

test "bargains lists the largest savings" with scenarios {
  stdout = """
    saving  cost  apart  cards
         6    15     21  Peak Bagger, Birdwatcher
         5    13     18  Peak Bagger, High Tour
         4     7     11  Lake Day, Castaway
    """
  expect run_on(valley, "bargains game --size 2 --top 3") == report(stdout)
}

test "a long list of bargains has those of every piece of the map" with scenarios {
  stdout = """
    saving  cost  apart  cards
         6    15     21  Peak Bagger, Birdwatcher
         5     9     14  Long Shore, Point
         5    13     18  Peak Bagger, High Tour
         4     7     11  Lake Day, Castaway
         4     9     13  Lake Day, Birdwatcher
         4    12     16  Birdwatcher, Castaway
         4    15     19  Peak Bagger, Castaway
         3    12     15  Hut to Hut, Birdwatcher
         3    15     18  Peak Bagger, Hut to Hut
         2     9     11  Beach, Long Shore
         2    13     15  Birdwatcher, High Tour
         2    14     16  Peak Bagger, Lake Day
    """
  expect run_on(valley_and_island(), "bargains game --size 2 --top 1001") == report(stdout)
}

test "bargains prices a map of 257 places" with scenarios {
  spare_places = List.filled_by(244, i => "X{i}").join(", ")
  game = with_lines(valley_and_island(), ["places: {spare_places}"])
  stdout = """
    saving  cost  apart  cards
        12    15     27  Peak Bagger, Birdwatcher, High Tour
        12    16     28  Peak Bagger, Birdwatcher, Castaway
        10    15     25  Peak Bagger, Lake Day, Birdwatcher
         9    16     25  Peak Bagger, Castaway, High Tour
    """
  expect run_on(game, "bargains game --top 4") == report(stdout)
}

test "one card is never a bargain" with scenarios {
  expect run_on(valley, "bargains game --size 1")
    == report("No hand costs less than its cards do apart.")
}

test "losses puts impossible hands before dearer ones" with scenarios {
  stdout = """
    impossible  dearer  total extra  worst extra  segment
             1       0            -            -  Ferry
             0       3           12            6  Mill Path
             0       3           12            5  Boardwalk
    """
  expect run_on(valley, "losses game --size 1 --top 3") == report(stdout)
}

test "losses ranks the segments of every piece of the map together" with scenarios {
  stdout = """
    impossible  dearer  total extra  worst extra  segment
             9       0            -            -  Pine Walk
             5       0            -            -  Ferry
             3       0            -            -  Causeway
             0      14           65            9  Mill Path
             0      12           51            5  Boardwalk
             0      14           39            5  Switchbacks
             0       9           22            4  Scree Run
             0       5            9            3  Berry Lane
             0       3            9            3  Sand
             0       6            6            1  Skyline
             0       3            6            2  Spit
             0       3            3            1  Stone Stair
    """
  expect run_on(valley_and_island(), "losses game --size 2 --top 20 --block 'Old Road'")
    == report(stdout)
}

test "a hand that's already impossible isn't counted as a loss" with scenarios {
  expect run_on(valley, "losses game --size 6 -b Ferry")
    == report("No segment's loss changes the price of a hand.")
}

test "rewards in the file change no report of costs" with scenarios {
  arguments = each("cards game", "hand game Castaway", "hands game", "bargains game", "losses game")
  expected = run_on(valley, arguments)
  expect expected.exit_code == 0 and run_on(paid_valley(), arguments) == expected
}
