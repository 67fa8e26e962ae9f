// Foresees when one plain table for the whole deck would be quicker than pruning each hand's. This
// only affects the speed.
import ./board { Board }
import ./deal { Deal }
import ./solver
import ./subsets

const sample_size = 256

// Brackets and the other cores make up for about this many times the work.
const head_start = 16

// A hand that the pruned table gives up on gets a plain table, whose rows few other hands reuse.
// Says whether those would add up to much more work than one table of all the deck's sites, going
// by hands from all through the deal.
pub fn favors_one_table(board: Board, deal: Deal, site_count: Size) -> Bool {
  if site_count > subsets.max_sites { return false }

  stride = deal.count.ceil_div(sample_size)
  allowance = head_start * 3.pow(site_count) / stride
  var hand = List.filled(deal.size, Size(0)), work = 0
  for number in 0..deal.count by stride {
    deal.find_hand(number, edit hand)
    if not board.is_possible(hand) { continue }

    roster = board.roster(hand)
    if solver.gives_up_on(board.map, roster) { work += 3.pow(roster.places().size) }
    if work > allowance { return true }
  }

  false
}
