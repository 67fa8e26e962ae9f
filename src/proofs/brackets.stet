// Why a bracket holds its hand's price.
part of brackets

proof fn holds_the_hand(
  board: Board,
  smaller: [Size],
  card: Size,
  sites: [Place],
  bracket: Bracket,
) {
  require card < board.deck.size, cheapest.same_sites(sites, sites_on(board.deck, smaller))
  require any site in sites { site < board.map.trails.place_count }
  require bracket.bounds(board.map.trails, sites, board.deck[card].sites)

  claim bracket.holds(board.price(smaller + [card]))

  all = sites + board.deck[card].sites
  cheapest.same_sites_cost_the_same(board.map.trails, all, sites_on(board.deck, smaller + [card]))
  atlas.price_is_exact(board.map, all)
  if board.price(smaller + [card]) is not none {
    capped.stays_on_the_map(board.map.trails, all, unreachable)
  }
}

proof fn remainder_and_card_make_the_hand(
  board: Board,
  smaller: Deal,
  hand: [Size],
  number: Int,
  card: Size,
) {
  require smaller.is_remainder(hand, number, card)

  claim board.price(smaller.hand(number) + [card]) == board.price(hand)
  claim every site in sites_on(board.deck, hand) {
    sites_on(board.deck, smaller.hand(number)).has(site)
      or (card < board.deck.size and board.deck[card].sites.has(site))
  }

  hands.more_cards_cost_no_less(board.map.trails, board.deck, smaller.hand(number) + [card], hand)
  hands.more_cards_cost_no_less(board.map.trails, board.deck, hand, smaller.hand(number) + [card])
}

// If the added sites are on the map, the price with them is between the two ends.
spec fn Bracket.bounds(self, trails: Trails, sites: [Place], added: [Place]) -> Bool {
  (any site in added { site >= trails.place_count })
    or @low <= capped_price(trails, sites + added, unreachable) <= @high
}

// A path of this cost leads to the place from one of the others.
spec fn is_near(trails: Trails, others: [Place], place: Place, cost: Int) -> Bool {
  cost == unreachable or any other in others { shortest(trails, other, place) == cost }
}

spec fn Surroundings.are_of(self, trails: Trails, sites: [Place]) -> Bool {
  trails.place_count <= max_places
    and capped_price(trails, sites + @passed, unreachable) <= @cost
    and every place in 0..trails.place_count { @know(trails, sites, place) }
}

spec fn Surroundings.know(self, trails: Trails, sites: [Place], place: Place) -> Bool {
  with_place = capped_price(trails, sites + [place], unreachable)
  place < max_places
    and @floors[place] <= with_place
    and is_near(trails, sites + @passed, place, @to_network[place])
    and is_near(trails, sites, place, @to_sites[place])
    and with_place <= @surcharges[place] + @to_sites[place]
}

// Each added site costs at most a path to it.
proof fn paths_attach_sites(
  trails: Trails,
  sites: [Place],
  added: [Place],
  costs: [u16; max_places],
) {
  require every place in added {
    place < max_places and is_near(trails, sites, place, costs[place])
  }

  claim capped_price(trails, sites + added, unreachable)
    <= capped_price(trails, sites, unreachable) + sum_at(costs, added)

  if added.last() is some(last) {
    earlier = added[..added.size - 1]
    paths_attach_sites(trails, sites, earlier, costs)
    if sites.first_where(other => shortest(trails, other, last) == costs[last]) is some(other) {
      capped.adds_up(trails, sites + earlier, [other, last], sites + added, unreachable)
    }
  }
}

spec fn sum_at(costs: [u16; max_places], places: [Place]) -> Int {
  places.sum(place => Int(costs.get(place) else 0))
}

proof fn bounds_the_price(
  around: Surroundings,
  trails: Trails,
  sites: [Place],
  added: [Place],
  low: u16,
  surcharge: u16,
) {
  spec cost = capped_price(trails, sites + added, unreachable)

  require around.are_of(trails, sites), every site in added { site < trails.place_count }
  require low == 0 or any site in added { low == around.floors[site] }
  require surcharge == unreachable or any site in added { surcharge == around.surcharges[site] }

  claim low <= cost <= around.cost + sum_at(around.to_network, added)
  claim cost <= sum_at(around.to_sites, added) + surcharge

  if added.first_where(site => low == around.floors[site]) is some(site) {
    capped.grows(trails, sites + [site], sites + added, unreachable)
  }

  paths_attach_sites(trails, sites + around.passed, added, around.to_network)
  capped.grows(trails, sites + added, sites + around.passed + added, unreachable)
  if added.find_where(site => surcharge == around.surcharges[site]) is some(at) {
    paths_attach_sites(trails, sites + [added[at]], added.without(at), around.to_sites)
    capped.grows(trails, sites + added, sites + [added[at]] + added.without(at), unreachable)
  }
}
