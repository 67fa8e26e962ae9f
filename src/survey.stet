// A cheapest network for each of a run of hands, and from those, what a lost segment adds to them.
import parallel
import ./atlas { Atlas, Path }
import ./brackets { Brackets }
import ./detours { Detours, Traffic }
import ./hands { sites_on }
import ./lineup { Lineup }
import ./losses { Loss }
import ./networks { Networks }
import ./prices { Prices }
import ./solver
import ./trails { Segment }

const page_size = 512
const open_hands_at_once = 160

// It has a network for each possible hand in `first..end`. `positions` count from `first`.
type Page { first: Size, end: Size, positions: List<u16>, networks: Networks }

// Each network reaches every site on its hand's cards, costs the exact sum of its paths, and is a
// cheapest one. No possible hand is left out.
spec fn Page.is_for(self, prices: Prices) -> Bool {
  @first <= @end <= min(prices.deal.count, @first + page_size)
    and @positions.size == @networks.costs.size
    and has_networks(prices, @first, @end, @positions, @networks)
    and every number in @first..@end {
      prices.price(number) is none or @positions.has(u16(number - @first))
    }
}

spec fn has_networks(
  prices: Prices,
  first: Size,
  end: Int,
  positions: [u16],
  found: Networks,
) -> Bool {
  every i, position in positions {
    sites = sites_on(prices.board.deck, prices.deal.hand(first + position))
    first + position < end and found.is_cheapest(i, prices.board.map.trails, sites)
  }
}

pub type Survey {
  pub readonly prices: read Prices,
  pub readonly first: Size,
  pub readonly end: Size,
  pages: List<Page>,
  traffic: Traffic,
}
  claim @first <= @end and @pages.size == (@end - @first).ceil_div(page_size)
  claim every at, page in @pages {
    page.is_for(@prices)
      and page.first == @first + at * page_size
      and page.end == min(page.first + page_size, @end)
  }

pub fn Survey.new(prices: Prices, first: Size, end: Size) -> Survey {
  require first <= end
  claim result.prices == prices and result.first == first and result.end == end

  pages = parallel.filled_by((end - first).ceil_div(page_size), page => {
    start = first + page * page_size
    Page.new(prices, start, min(start + page_size, end))
  })

  traffic = parallel.fold(
    pages.size,
    4,
    Traffic.new(prices.board.map.trails.place_count),
    (edit traffic, page) => traffic.count(pages[page].networks),
    (edit traffic, take other) => traffic.add(other),
  )
  Survey { prices, first, end, pages, traffic }
}

fn Page.new(prices: Prices, first: Size, end: Size) -> Page {
  proved require end <= first + page_size
  claim result.is_for(prices) and result.first == first and result.end == end

  var page = Page { first, end, positions: [], networks: Networks.new() }
  var open = List<u16>(), lineups = List<Lineup>(), paths = List<Path>()
  prices.deal.each_hand(first, end, (number, hand) => {
    invariant page.positions.size == page.networks.costs.size and open.size == lineups.size
    invariant has_networks(prices, first, end, page.positions, page.networks)
    invariant every i, line in lineups {
      first + open[i] < end and prices.board.lines_up(line, prices.deal.hand(first + open[i]))
    }

    invariant every earlier in first..number {
      prices.price(earlier) is none
        or page.positions.has(u16(earlier - first))
        or open.has(u16(earlier - first))
    }

    position = number - first
    if not prices.board.is_possible(hand) { return }

    if prices.brackets.extend_network(prices.board, hand, edit paths) is some(cost) {
      page.positions.push(u16(position))
      page.networks.add(cost, paths)
    } else {
      open.push(u16(position))
      lineups.push(prices.board.lineup(hand))
    }
  })

  solved = solver.networks(prices.board.map, lineups)
  spec extended = page.positions
  for i, cost in solved.costs {
    invariant page.positions == extended + open[..i]
      and page.positions.size == page.networks.costs.size
    invariant has_networks(prices, first, end, page.positions, page.networks)

    page.positions.push(open[i])
    page.networks.add(cost, solved.paths_of(i))
  }

  page.networks.shrink()
  page
}

// Returns a quick upper bound on what a loss adds in all. `after` is the map without the segment.
// Here and below, the loss mustn't cut the map.
pub fn Survey.most_extra(self, after: Atlas) -> Int {
  @traffic.total_extra(@prices.board.map, after)
}

// `settled` counts the hands whose bounds meet after a loss. The others are open, and need tables.
pub type Estimate { pub readonly settled: Loss, open: List<Open>, most_open_extra: Int }

// `offset` counts from the survey's first hand.
data Open { offset: u32, cost_before: u16 }

pub fn Estimate.is_exact(self) -> Bool { @open.is_empty() }

pub fn Estimate.most_extra(self) -> i128 { @settled.total_extra + @most_open_extra }

fn Estimate.new(segment: Segment) -> Estimate {
  Estimate { settled: Loss { segment }, open: [], most_open_extra: 0 }
}

// Gets a much closer bound than `most_extra`, from the brackets of the board that's left.
pub fn Survey.estimate(self, segment: Segment) -> Estimate {
  after = @prices.board.without(segment)
  detours = Detours.new(@prices.board.map, after.map)
  brackets = @prices.brackets.after_loss(after, detours)
  var whole = Estimate.new(segment)
  for part in parallel.map(@pages, page => @estimate_page(page, segment, detours, brackets)) {
    whole.settled.add(part.settled)
    whole.open.extend(part.open)
    whole.most_open_extra += part.most_open_extra
  }

  whole
}

fn Survey.estimate_page(
  self,
  page: Page,
  segment: Segment,
  detours: Detours,
  brackets: Brackets,
) -> Estimate {
  proved require brackets.size == @prices.deal.size, brackets.board.deck == @prices.board.deck

  var known = [(u16(0), 0); page_size]
  for i, extra in detours.extras_of(page.networks) {
    known[page.positions[i]] = (page.networks.costs[i], extra)
  }

  var estimate = Estimate.new(segment)
  @prices.deal.each_hand(page.first, page.end, (number, hand) => {
    (cost_before, extra) = known[number - page.first]
    if extra == 0 { return }

    bracket = brackets.around(hand)
    most = min(Int(bracket.high), cost_before + extra)
    if most == max(bracket.low, cost_before) { return estimate.settled.count(cost_before, most) }
    estimate.open.push(Open { offset: u32(number - @first), cost_before })
    estimate.most_open_extra += most - cost_before
  })

  estimate
}

// Prices the open hands, which makes the estimate exact.
pub fn Survey.finish(self, estimate: Estimate) -> Estimate {
  segment = estimate.settled.segment
  after = @prices.board.without(segment)
  parts = parallel.map(estimate.open.chunks(open_hands_at_once).list(), open => {
    var hand = List.filled(@prices.deal.size, Size(0)), part = Loss { segment }
    var lineups = List<Lineup>()
    for one in open {
      @prices.deal.find_hand(@first + one.offset, edit hand)
      lineups.push(after.lineup(hand))
    }

    for i, cost in solver.costs(after.map, lineups) { part.count(open[i].cost_before, Int(cost)) }
    part
  })

  var exact = Estimate { ..Estimate.new(segment), settled: estimate.settled }
  for part in parts { exact.settled.add(part) }
  exact
}
