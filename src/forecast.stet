// Foresees when one plain table for the whole deck would be quicker than pruning each hand's.
// method.stet makes the choice from that.
//
// One table pays in two cases. The deck may have so few sites that its whole table is less work
// than its many hands. Or it may have large hands: a hand that the pruned table gives up on gets a
// plain table, whose rows few other hands reuse. A few large hands can be most of that work, and an
// even sample could meet or miss them by chance. So this counts the sites of every hand, which is
// quick, and tries the pruned table at even steps of their work.
import ./board { Board }
import ./deal { Deal }
import ./game { Game }
import ./solver
import ./subsets
import ./trails { Place }

// The work of filling a plain table, by its number of sites.
const work_for: List<Int> = List.filled_by(subsets.max_sites + 1, sites => 3.pow(sites))

// About the least work that pruning takes for a hand, in the same units.
const work_per_hand = 16

// Pruning is quicker until the hands that it gives up on are about this many times the one table's
// work. Where they're the lesser part of the deal's work, brackets settle most of them.
const head_start = 8
const head_start_with_brackets = 256

const max_trials = 128

// If one table is the quicker way to price every hand, this and the next return the number of sites
// that it needs room for.
pub fn one_table_for_many_hands(game: Game, deal: Deal) -> Size? {
  site_count = game.site_count()
  table_work = try work_for.get(site_count)
  if table_work / work_per_hand < deal.count { site_count } else { none }
}

pub fn one_table_for_large_hands(board: Board, deal: Deal) -> Size? {
  census = try Census.new(board, deal, stride: 1)
  total = census.total_work()
  table_work = i128(census.table_work)
  allowance = min(max(total / 2, head_start * table_work), head_start_with_brackets * table_work)
  if census.gives_up_on_more(allowance, total) { census.site_count } else { none }
}

// Says whether a search should give every hand to its plain table. It has no brackets, and it may
// take milliseconds for billions of hands, so this only counts the sites of a few.
pub fn search_favors_one_table(board: Board, size: Size) -> Bool {
  deal = Deal.new(board.deck.size, size) else return false
  census = Census.new(board, deal, stride: deal.count.ceil_div(256)) else return false
  census.gives_up_on_more(head_start * census.table_work, census.total_work())
}

// It looks at one hand in every `stride`.
type Census {
  board: Board,  // with its deck sorted, so that the order of the file's cards doesn't matter
  deal: read Deal,
  stride: Size,
  masks: List<Int>,  // by card, with a bit for each of its sites, numbered within its piece
  site_count: Size,  // in the largest piece
  table_work: Int,
}

// Returns none if a piece has too many sites for one table, or if no hand is possible.
fn Census.new(board: Board, deal: Deal, stride: Size) -> Census? {
  var sites = Map<Place, List<Place>>(), turns = List<Place>()
  for at, card in board.deck {
    piece = board.piece_with_hands(at, deal.size) else continue
    edit in_piece = sites.get_or_insert(piece, [])
    for site in card.sites { in_piece.push_unique(site) }
    if in_piece.size > subsets.max_sites { return none }
    if turns.last() != piece { turns.push(piece) }
  }

  // Hands come in the order of their first cards, and the table may start afresh for each new
  // piece.
  site_counts = turns.map(piece => sites[piece].size)
  site_count = try site_counts.max()
  table_work = site_counts.sum(count => work_for[count])

  sorted = Board.new(board.map.trails, board.deck.sorted_by(card => card.sites[..]))
  masks = List.filled_by(sorted.deck.size, card => {
    piece = sorted.piece_with_hands(card, deal.size) else return 0
    mask_of(sorted.deck[card].sites, sites[piece])
  })

  Census { board: sorted, deal, stride, masks, site_count, table_work }
}

fn mask_of(sites: [Place], all: [Place]) -> Int {
  sites.sum(site => 1 << (all.find(site) else panic("they're among all the sites")))
}

// The work of giving each hand a plain table of its own.
fn Census.total_work(self) -> i128 {
  var total: i128 = 0
  @each_hand((_, work) => total += work)
  total
}

// Says whether the pruned table would give up on more than `allowance` of the `total` work.
fn Census.gives_up_on_more(self, allowance: i128, total: i128) -> Bool {
  if total <= allowance { return false }

  step = max(total / max_trials, i128(@table_work))
  var trials = List<Size>(), since_trial: i128 = 0
  @each_hand((number, work) => {
    since_trial += work
    if since_trial >= step {
      since_trial -= step
      trials.push(number)
    }
  })

  var hand = List.filled(@deal.size, Size(0)), given_up: i128 = 0
  for number in trials {
    @deal.find_hand(number, edit hand)
    if solver.gives_up_on(@board.map, @board.roster(hand)) { given_up += step }
    if given_up > allowance { return true }
  }

  false
}

// Calls `visit` with each hand's number, and the work of the hands that it stands for.
inline fn Census.each_hand(self, visit: fn(Size, Int)) {
  if @stride == 1 {
    return @deal.each_hand(0, @deal.count, (number, hand) => visit(number, @work_of(hand)))
  }

  var hand = List.filled(@deal.size, Size(0))
  for number in 0..@deal.count by @stride {
    @deal.find_hand(number, edit hand)

    // It may be a rare hand, so it counts for one table at most, and can't decide by itself.
    visit(number, Int(min(i128(@work_of(hand)) * @stride, i128(@table_work))))
  }
}

inline fn Census.work_of(self, hand: [Size]) -> Int {
  if not @board.is_possible(hand) { return 0 }

  var mask = 0
  for card in hand { mask |= @masks[card] }
  work_for[mask.count_ones()]
}
