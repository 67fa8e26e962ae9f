// Why a detour bounds what a loss adds to a hand, and how estimates add up.
part of survey

// The hand had this cost before the loss, and costs at most `most` more after it.
spec fn is_bound(prices: Prices, after: Trails, number: Int, cost: Int, most: Int) -> Bool {
  prices.price(number) == cost and extra_of(prices, after, number) <= most
}

proof fn detour_is_a_bound(prices: Prices, segment: Segment, after: Board, page: Page, i: Int) {
  spec own = page.networks.paths_at(i)

  require page.is_for(prices), 0 <= i < page.positions.size
  require is_loss(prices.board.map.trails, segment, after.map.trails),
    not cuts_map(segment, after.map.trails)

  claim paths.are_on_map(prices.board.map.trails, own)
  claim is_bound(
    prices,
    after.map.trails,
    page.first + page.positions[i],
    page.networks.costs[i],
    paths.length(after.map.trails, own) - paths.length(prices.board.map.trails, own),
  )

  sites = sites_on(prices.board.deck, prices.deal.hand(page.first + page.positions[i]))
  paths.cost_at_least_the_price(after.map.trails, page.networks.paths_at(i), sites)
  atlas.price_is_exact(after.map, sites)
}

proof fn goes_on_to(prices: Prices, segment: Segment, after: Trails, first: Int, number: Int) {
  spec extra = extra_of(prices, after, number)

  require first <= number,
    is_loss(prices.board.map.trails, segment, after),
    not cuts_map(segment, after)

  claim extras_of(prices, after, first, number + 1)
    == extras_of(prices, after, first, number) + [extra]
  claim if prices.price(number) is some(cost) {
    extra >= 0
      and price(after, sites_on(prices.board.deck, prices.deal.hand(number))) == cost + extra
  } else {
    extra == 0
  }

  cuts.loss_does_one_harm(
    prices.board.map.trails,
    segment,
    after,
    sites_on(prices.board.deck, prices.deal.hand(number)),
  )
}

proof fn estimates_add_up(
  survey: Survey,
  after: Trails,
  one: Estimate,
  other: Estimate,
  both: Estimate,
  middle: Int,
  end: Int,
) {
  require survey.first <= middle <= end
  require survey.covers(one, after, survey.first, middle), survey.covers(other, after, middle, end)
  require both.open == one.open + other.open,
    both.most_open_extra == one.most_open_extra + other.most_open_extra
  require both.settled.impossible == 0,
    both.settled.dearer == one.settled.dearer + other.settled.dearer
  require both.settled.total_extra == one.settled.total_extra + other.settled.total_extra
  require both.settled.worst_extra == max(one.settled.worst_extra, other.settled.worst_extra)

  claim survey.covers(both, after, survey.first, end)

  prove extras_of(survey.prices, after, survey.first, end)
    == extras_of(survey.prices, after, survey.first, middle)
      + extras_of(survey.prices, after, middle, end)
  prove survey.open_extras(after, both.open)
    == survey.open_extras(after, one.open) + survey.open_extras(after, other.open)
}
