// How many different sites a hand has, and bounds on that.
import ../game { Card }
import ../hands { sites_on }
import ../lineup { are_different }
import ../trails { Place }
import ./cheapest { same_sites }
import ./dictionary { is_hand }
import ./forest

pub spec fn without_repeats(sites: [Place]) -> [Place] {
  opaque

  claim same_sites(result, sites) and are_different(result) and result.size <= sites.size

  last = sites.last() else return []
  earlier = without_repeats(sites[..sites.size - 1])
  if earlier.has(last) { earlier } else { earlier + [last] }
}

// A site that its cards share counts once.
pub spec fn site_count(deck: [Card], hand: [Size]) -> Int {
  without_repeats(sites_on(deck, hand)).size
}

pub proof fn fewer_sites(fewer: [Place], more: [Place]) {
  require are_different(fewer), every site in fewer { more.has(site) }

  claim fewer.size <= more.size

  pigeonhole(fewer, site => site, more)
}

// Any list that has each of the hand's sites once will do to count them.
pub proof fn counts_them(deck: [Card], hand: [Size], sites: [Place]) {
  require are_different(sites), same_sites(sites, sites_on(deck, hand))

  claim sites.size == site_count(deck, hand)

  fewer_sites(sites, without_repeats(sites_on(deck, hand)))
  fewer_sites(without_repeats(sites_on(deck, hand)), sites)
}

pub proof fn parts_are_a_limit(deck: [Card], hand: [Size], at: Int) {
  require 0 <= at <= hand.size

  claim site_count(deck, hand) <= site_count(deck, hand[..at]) + site_count(deck, hand[at..])

  fewer_sites(
    without_repeats(sites_on(deck, hand)),
    without_repeats(sites_on(deck, hand[..at])) + without_repeats(sites_on(deck, hand[at..])),
  )
}

// No hand has more sites than the deck's largest cards add up to.
pub proof fn largest_are_a_limit(deck: [Card], sizes: [Int], hand: [Size]) {
  require is_hand(0, deck.size, hand.size, hand)
  require is_permutation(sizes, deck.map(card => Int(card.sites.size)))
  require every j in 0..sizes.size {
    every i in 0..j { sizes[i] <= sizes[j] }
  }

  claim site_count(deck, hand) <= sizes[max(sizes.size - hand.size, 0)..].sum()

  first = max(sizes.size - hand.size, 0)
  level = if first == 0 { 0 } else { sizes[first - 1] }
  sites_by_level(deck, hand, deck.size, level)
  sum_bounds(sizes[..first], size => max(size - level, 0), 0, 0)
  forest.excess_of_the_dear(sizes[first..], level)
}

// Each card has at most `level` sites, and whatever it has beyond those.
proof fn sites_by_level(deck: [Card], hand: [Size], end: Int, level: Int) {
  require 0 <= end <= deck.size, is_hand(0, end, hand.size, hand)
  decreases end

  claim sites_on(deck, hand).size
    <= hand.size * level + deck[..end].sum(card => max(card.sites.size - level, 0))

  if end > 0 {
    if hand.last() == end - 1 {
      sites_by_level(deck, hand[..hand.size - 1], end - 1, level)
    } else {
      sites_by_level(deck, hand, end - 1, level)
    }
  }
}
