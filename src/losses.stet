// Works out how much the loss of each segment would hurt, over every possible hand.
//
// A hand keeps its price if its cheapest network doesn't use the lost segment. So each hand is
// traced once, and priced again only without each of the segments that it uses.
import ./game { Game }
import ./hands
import ./pricer { Pricer }
import ./trails { Place, Segment, Trails }

// Each hand is counted as impossible or as dearer, or not at all. The extra costs are those of the
// dearer hands alone, since an impossible one has no price.
pub data Loss {
  segment: Segment,
  impossible: Int = 0,
  dearer: Int = 0,
  total_extra: i128 = 0,
  worst_extra: Int = 0,
}

// Returns the losses that hurt. The one that makes the most hands impossible is first, then the one
// that adds the most cost, and then the first in the file. `batch_size` only bounds the memory.
pub fn ranked(game: Game, size: Size, batch_size: Size = 1 << 18) -> List<Loss> {
  var pricer = Pricer.new(game.trails), batch = Batch.new(game.segment_names.size)
  var losses = game.trails.segments.map(segment => Loss { segment })
  hands.each_hand(game.cards.size, size, hand => {
    sites = hands.sites_of(game.cards, hand)
    network = pricer.network(sites) else return
    for segment in network.segments { batch.users[segment.id].push(batch.hands.size) }
    batch.hands.push(PricedHand { sites, cost: network.cost })
    if batch.hands.size >= batch_size { batch.settle(game.trails, edit losses) }
  })

  batch.settle(game.trails, edit losses)
  losses.retain(loss => loss.impossible > 0 or loss.dearer > 0)
  losses.sort_by(loss => (-loss.impossible, -loss.total_extra))
  losses
}

data PricedHand { sites: List<Place>, cost: Int }

// `users` has, for each segment's id, the positions of the hands whose networks use it.
type Batch { hands: List<PricedHand>, users: List<List<Size>> }

fn Batch.new(segment_count: Size) -> Batch {
  Batch { hands: [], users: List.filled(segment_count, List<Size>()) }
}

// Adds the batch's hands to the losses, on all cores, and empties it.
fn Batch.settle(edit self, trails: Trails, edit losses: [Loss]) {
  losses.parallel_each((_, edit loss) => {
    users = @users[loss.segment.id]
    if users.is_empty() { return }

    var pricer = Pricer.new(trails.without([loss.segment.id]))
    for user in users {
      loss.count(@hands[user].cost, pricer.cost(@hands[user].sites))
    }
  })

  self = Batch.new(@users.size)
}

fn Loss.count(edit self, before: Int, after: Int?) {
  require if after is some(cost) { 0 <= before <= cost }

  // An impossible hand is counted as one, and adds no price.
  claim if after is none { self == Loss { ..old self, impossible: old @impossible + 1 } }
  claim if after is not none { @impossible == old @impossible }

  match after {
    none => @impossible += 1
    some(cost) => if cost > before {
      @dearer += 1
      @total_extra += cost - before
      @worst_extra = max(@worst_extra, cost - before)
    }
  }
}
