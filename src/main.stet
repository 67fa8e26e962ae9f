// The command line. This is the only module that reads or prints anything.
import cli
import io
import system
import unicode
import ./game { BadLine, Game }
import ./hands { Hand }
import ./limit { TooLarge }
import ./payouts { NoReward }
import ./reports
import ./subsets { TooManySites }

// Prices the destination cards of a route-building board game.
data Options {
  block: List<Text>,  // take this segment off the map
  command: Command,
}

type Command =
  // price each card by itself
  | cards(file: cli.File)
  // show the cheapest network for one hand
  | hand(file: cli.File, card: CardNames)
  // price every possible hand
  | hands(file: cli.File, Dealing)
  // list the hands whose cards share the most
  | bargains(file: cli.File, Dealing, Ranking)
  // list the segments whose loss hurts most
  | losses(file: cli.File, Dealing, Ranking)
  // work out each card's fair reward
  | rewards(file: cli.File, Dealing)
  // list the hands that the rewards overpay and underpay
  | payouts(file: cli.File, Dealing, Ranking, Variety)

data Dealing {
  size: Count = 3,  // cards in a hand
}

data Ranking {
  top: Count = 10,  // how many lines to list
}

data Variety {
  distinct: Bool,  // pass over a hand that shares a card with an earlier line of its list
}

type Count = Int where 1 <= it
type CardNames = List<Text> where it.size > 0

Options is cli.Cli { block as "-b --block SEGMENT", command as "COMMAND" }

// The command line asks for something that the game doesn't have.
data BadRequest { message: Text }

fn run(options: Options, add: fn([u8]) fails io.Error) {
  match options.command {
    :cards(file) => add(reports.cards(load(file, options.block)))
    :hand(file, names) => {
      game = load(file, options.block)
      add(reports.hand(game, find_hand(game, names)))
    }
    :hands(file, dealing) => {
      game = load(file, options.block)
      reports.all_hands(game, hand_size(game, dealing.size), warn, add)
    }
    :bargains(file, dealing, ranking) => {
      game = load(file, options.block)
      add(reports.best_bargains(game, hand_size(game, dealing.size), ranking.top, warn))
    }
    :losses(file, dealing, ranking) => {
      game = load(file, options.block)
      add(reports.worst_losses(game, hand_size(game, dealing.size), ranking.top, warn))
    }
    :rewards(file, dealing) => {
      game = load(file, options.block)
      add(reports.fair_rewards(game, hand_size(game, dealing.size), warn))
    }
    :payouts(file, dealing, ranking, variety) => {
      game = load(file, options.block)
      size = hand_size(game, dealing.size)
      reports.worst_payouts(game, size, ranking.top, variety.distinct, warn, add)
    }
  }
}

fn warn() {
  advice = "try coarser units, so that the numbers are smaller"
  io.print_error("trailcards: costs this large can make pricing very slow; {advice}")
}

fn load(file: cli.File, blocked_names: [Text]) -> Game {
  claim if succeeds { has_none_of(result, blocked_names) }

  block(Game.parse(io.read(file.path())), blocked_names)
}

spec fn has_none_of(game: Game, names: [Text]) -> Bool {
  every name in names {
    game.segment_names.find(unicode.trim(name)) is some(id)
      and every segment in game.trails.segments { segment.id != id }
  }
}

fn block(game: Game, names: [Text]) -> Game {
  // The named segments are gone, and nothing else has changed.
  claim if succeeds { has_none_of(result, names) }
  claim if succeeds {
    result == Game { ..game, trails: result.trails }
      and result.trails.place_count == game.trails.place_count
      and (every segment in result.trails.segments { game.trails.segments.has(segment) })
      and every segment in game.trails.segments {
        result.trails.segments.has(segment)
          or any name in names { game.segment_names.find(unicode.trim(name)) == segment.id }
      }
  }

  blocked: List<Size> = names.map(name => {
    found = game.segment_names.find(unicode.trim(name))
    found else fail BadRequest { message: "no segment is named \"{name}\"" }
  })

  Game { ..game, trails: game.trails.without(blocked) }
}

fn find_hand(game: Game, names: [Text]) -> Hand {
  var hand: Hand = []
  for name in names {
    found = game.cards.find_where(card => card.name == unicode.trim(name))
    card = found else fail BadRequest { message: "no card is named \"{name}\"" }
    if hand.has(card) {
      fail BadRequest { message: "\"{name}\" is in the hand twice" }
    }

    hand.push(card)
  }

  hand
}

fn hand_size(game: Game, size: Count) -> Size {
  if size > game.cards.size {
    deck = game.cards.size.with_noun("card", "cards")
    fail BadRequest { message: "--size is {size}, but the deck has {deck}" }
  }

  size
}

fn complain(exit_code: u8, message: Str) -> u8 {
  io.report(exit_code, "trailcards: {system.unquoted_line(message)}")
}

fn main() -> u8 {
  options = cli.read<Options>("trailcards") catch e { return cli.report(e) }
  io.with_stdout(add => run(options, add)) catch e {
    return match e {
      BadLine(bad) => complain(1, "line {bad.number}: {bad.problem.message()}")
      NoReward(missing) => complain(1, "\"{missing.card_name}\" has no reward")
      TooLarge(hand) => complain(1, hand.message())
      // Each report claims that it never fails this way.
      TooManySites(_) => panic("a report refuses a hand that's too large before it prices any")
      BadRequest(request) => complain(2, request.message)
      io.Error(reason) => complain(2, "{reason}")
    }
  }

  0
}
