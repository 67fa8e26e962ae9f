// Works out how much the loss of each segment would hurt, over every possible hand.
import parallel
import ./atlas { Atlas }
import ./cuts
import ./game { Game }
import ./hands
import ./limit { has_too_large }
import ./method { Method }
import ./pricer { Pricer, Room }
import ./prices { Prices }
import ./subsets
import ./survey { Estimate, Survey }
import ./theory/cheapest
import ./theory/counting
import ./theory/forest
import ./trails { Place, Segment, Trails }

// Each hand is counted as impossible or as dearer, or not at all. The extra costs are those of the
// dearer hands alone, since an impossible one has no price.
pub data Loss {
  segment: Segment,
  impossible: Int = 0,
  dearer: Int = 0,
  total_extra: i128 = 0,
  worst_extra: Int = 0,
}

// The loss counts hands that stay possible, and that cost these `extras` more. It leaves out those
// that are still `open`.
pub spec fn Loss.tallies(self, extras: [Int], open: [Int]) -> Bool {
  @impossible == 0
    and @dearer + open.count(extra => extra > 0) == extras.count(extra => extra > 0)
    and @total_extra + open.sum() == extras.sum()
    and (every extra in extras { extra <= @worst_extra or open.has(extra) })
    and (every extra in open { extras.has(extra) })
    and (@worst_extra == 0 or (@worst_extra > 0 and extras.has(@worst_extra)))
}

// Returns at most `top` of the losses that hurt. The one that makes the most hands impossible is
// first, then the one that adds the most cost, and then the first in the file. `batch_size` only
// bounds the memory.
pub fn worst(game: Game, size: Size, top: Int, batch_size: Size = 1 << 21) -> List<Loss> {
  claim if fails { has_too_large(game, size) }

  match Method.choose(game, size) {
    :pruned(prices) => worst_by_survey(prices, top, batch_size)
    :plain(room) => copy ranked(game, size, room).first_items(top)
  }
}

fn worst_by_survey(prices: Prices, top: Int, batch_size: Size) -> List<Loss> {
  count = prices.deal.count
  var losses = prices.board.map.trails.segments.map(segment => Loss { segment })
  for first in 0..count by batch_size {
    // One batch among several can't tell which losses will be at the top.
    needed = if count <= batch_size { top } else { losses.size }
    add_losses(
      prices,
      Survey.new(prices, first, min(first + batch_size, count)),
      needed,
      edit losses,
    )
  }

  rank(edit losses)
  losses.truncate(top)
  losses
}

fn rank(edit losses: List<Loss>) {
  losses.retain(loss => loss.impossible > 0 or loss.dearer > 0)
  losses.sort_by(loss => (-loss.impossible, -loss.total_extra))
}

// A loss that cuts the map makes hands impossible, and none dearer. Any other does the opposite.
type Outlook = cuts(impossible: Int) | adds_at_most(Int)

// Adds the survey's hands to the losses, but leaves out those that can't be among the worst `top`.
fn add_losses(prices: Prices, survey: Survey, top: Int, edit losses: [Loss]) {
  var places_left = top, candidates = List<Candidate>()
  for i, found in parallel.map(losses, loss => outlook(prices, survey, loss.segment)) {
    match found {
      :cuts(impossible) => {
        losses[i].impossible = impossible
        places_left -= Int(impossible > 0)
      }
      :adds_at_most(extra) => candidates.push(Candidate { position: i, most_extra: extra })
    }
  }

  // Always look closer at the loss that could be the worst. If that one is exact, it is the worst.
  while places_left > 0 {
    leader =
      candidates.find_min_by(candidate => (-candidate.most_extra, candidate.position)) else return
    edit candidate = candidates[leader]
    if candidate.most_extra == 0 { return }

    edit loss = losses[candidate.position]
    match candidate.estimate {
      none => candidate.revise(survey.estimate(loss.segment))
      some(estimate) if not estimate.is_exact() => candidate.revise(survey.finish(estimate))
      some(estimate) => {
        loss.add(estimate.settled)
        candidates.swap_remove(leader)
        places_left -= 1
      }
    }
  }
}

type Candidate { position: Size, most_extra: i128, estimate: Estimate? = none }

fn Candidate.revise(edit self, take estimate: Estimate) {
  @most_extra = estimate.most_extra()
  @estimate = estimate
}

fn outlook(prices: Prices, survey: Survey, segment: Segment) -> Outlook {
  require prices.board.map.trails.segments.has(segment)

  proof forest.fits_without(prices.board.map.trails, [segment.id], atlas.unreachable - 1)
  after = Atlas.new(prices.board.map.trails.without([segment.id]))
  match cuts.count_lost_hands(prices.board, prices.deal, segment, after) {
    some(impossible) => :cuts(impossible)
    none => :adds_at_most(survey.most_extra(after))
  }
}

// The plain way, which returns every loss that hurts. A hand keeps its price if its cheapest
// network doesn't use the lost segment. So each hand is traced once, and priced again only without
// each of the segments that it uses.
fn ranked(game: Game, size: Size, room: Room, batch_size: Size = 1 << 18) -> List<Loss> {
  claim if fails { has_too_large(game, size) }

  var pricer = Pricer.new(game.trails, room), batch = Batch.new(game.segment_names.size)
  var losses = game.trails.segments.map(segment => Loss { segment })
  hands.each_hand(game.cards.size, size, hand => {
    invariant pricer.trails() == game.trails

    sites = hands.sites_of(game.cards, hand)
    proof counting.counts_them(game.cards, hand, sites)
    proof cheapest.same_sites_cost_the_same(game.trails, sites, hands.sites_on(game.cards, hand))
    network = pricer.network(sites) else return
    for segment in network.segments { batch.users[segment.id].push(batch.hands.size) }
    batch.hands.push(PricedHand { sites, cost: network.cost })
    if batch.hands.size >= batch_size { batch.settle(game.trails, room, edit losses) }
  })

  batch.settle(game.trails, room, edit losses)
  rank(edit losses)
  losses
}

data PricedHand { sites: List<Place>, cost: Int }

// `users` has, for each segment's id, the positions of the hands whose networks use it.
type Batch { hands: List<PricedHand>, users: List<List<Size>> }
  claim every hand in @hands { hand.sites.size <= subsets.max_sites }

fn Batch.new(segment_count: Size) -> Batch {
  Batch { hands: [], users: List.filled(segment_count, List<Size>()) }
}

// Adds the batch's hands to the losses, on all cores, and empties it.
fn Batch.settle(edit self, trails: Trails, room: Room, edit losses: [Loss]) {
  claim succeeds

  losses.parallel_each((_, edit loss) => {
    users = @users[loss.segment.id]
    if users.is_empty() { return }

    var pricer = Pricer.new(trails.without([loss.segment.id]), room)
    for user in users {
      loss.count(@hands[user].cost, pricer.cost(@hands[user].sites))
    }
  })

  self = Batch.new(@users.size)
}

pub fn Loss.add(edit self, other: Loss) {
  @impossible += other.impossible
  @dearer += other.dearer
  @total_extra += other.total_extra
  @worst_extra = max(@worst_extra, other.worst_extra)
}

pub fn Loss.count(edit self, before: Int, after: Int?) {
  require if after is some(cost) { 0 <= before <= cost }

  // An impossible hand is counted as one, and adds no price.
  claim if after is none { self == Loss { ..old self, impossible: old @impossible + 1 } }
  claim if after is not none { @impossible == old @impossible }

  match after {
    none => @impossible += 1
    some(cost) => if cost > before {
      @dearer += 1
      @total_extra += cost - before
      @worst_extra = max(@worst_extra, cost - before)
    }
  }
}
