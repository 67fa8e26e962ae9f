// The warning about large costs.
import random
import server/scenarios { CommandResult }
import ./games { compass, cut_and_big, paid_star, span, star, valley, valley_costing, with_lines }
import ./running { complaint, report, run_on, too_large, with_warning }

test "large costs get a warning, and the same report" with scenarios {
  command = each("hands", "bargains", "losses", "rewards", "payouts", "payouts --distinct")
  quiet = run_on(valley_costing(65_533), "{command} game")
  expect quiet.exit_code == 0 and quiet.stderr == ""
  expect run_on(valley_costing(65_534), "{command} game") == with_warning(quiet)
  expect run_on(valley_costing(65_534), "{command} game --block Dear") == quiet
}

test "losses is right on a map that gets the warning" with scenarios {
  game = with_lines(valley, ["places: Far, Away, Off", "segment Dear: Far, Away, 65499"])
  stdout = """
    impossible  dearer  total extra  worst extra  segment
            10       0            -            -  Ferry
             0      19           68            5  Boardwalk
             0      17           60            5  Mill Path
             0      20           56            5  Switchbacks
    """
  expect run_on(game, "losses game --top 4") == with_warning(report(stdout))
}

test "cards and hand never warn of large costs" with scenarios {
  found = run_on(valley_costing(1_000_000), each("cards game", "hand game Castaway"))
  expect found.exit_code == 0 and found.stderr == ""
}

test "nor does a command that's refused" with scenarios {
  dear: List<Text> = ["segment Dear: P1, P2, 1000000"]
  command = each("hands", "bargains", "losses", "rewards", "payouts")
  paid = with_lines(paid_star(compass + ["Pair: P1, P2"]), dear)
  expect run_on(paid, "{command} game --size 2") == too_large(25, "North, East")

  big = with_lines(star(cut_and_big), dear)
  expect run_on(big, "{command} game") == complaint(2, "--size is 3, but the deck has 2 cards")
  if command == "bargains" or command == "rewards" {
    expect run_on(big, "{command} game --size 2 --block S26") == too_large(25, "Big")
  } else if command == "payouts" {
    expect run_on(big, "payouts game --size 2") == complaint(1, `"Cut" has no reward`)
  }
}

// The maps have more segments than places, or fewer, and their costs add up to about the limit.
test "a report warns just if the dearest open segments add up to 65,534" (seed: u64)
    with scenarios {
  var rng = random.new(seed)
  places = 3 + rng.below(4)
  costs = List.filled_by(1 + rng.below(7), _ => rng.below(2 * 65_534 / (places - 1)))
  var game = "places: {span(1, places)}\ncard Only: P1, P2\nreward Only: 1\n"
  for i, cost in costs {
    game.add("segment S{i}: P{1 + i % places}, P{1 + (i + 1) % places}, {cost}\n")
  }

  blocked = rng.below(costs.size)
  var open = copy costs
  open.remove(blocked)
  dearest = open.sorted_by(cost => -cost).first_items(places - 1).sum()
  command = ["hands", "bargains", "losses", "rewards", "payouts"][rng.below(5)]
  found = run_on(game, "{command} game --size 1 --block S{blocked}")
  quiet = CommandResult { stdout: found.stdout }
  expect found == if dearest >= 65_534 { with_warning(quiet) } else { quiet }
}
