// A cheapest network for each of a run of hands, and from those, what a lost segment adds to them.
import parallel
import ./atlas { Atlas, Path }
import ./board { Board }
import ./brackets { Brackets }
import ./cuts { cuts_map, is_loss }
import ./detours { Detours, Traffic }
import ./hands { sites_on }
import ./losses { Loss }
import ./networks { Networks }
import ./prices { Prices }
import ./roster { Roster }
import ./solver { Solver }
import ./theory/cheapest { price }
import ./theory/paths
import ./trails { Segment, Trails }

part proofs/survey

const page_size = 512
const open_hands_at_once = 160

// It has a network for each possible hand in `first..end`. `positions` count from `first`.
type Page { first: Size, end: Size, positions: List<u16>, networks: Networks }

// Each network reaches every site on its hand's cards, costs the exact sum of its paths, and is a
// cheapest one. No possible hand is left out.
spec fn Page.is_for(self, prices: Prices) -> Bool {
  @first <= @end <= min(prices.deal.count, @first + page_size)
    and @positions.size == @networks.costs.size
    and has_networks(prices, @first, @end, @positions, @networks)
    and every number in @first..@end {
      prices.price(number) is none or @positions.has(u16(number - @first))
    }
}

spec fn has_networks(
  prices: Prices,
  first: Size,
  end: Int,
  positions: [u16],
  found: Networks,
) -> Bool {
  every i, position in positions {
    sites = sites_on(prices.board.deck, prices.deal.hand(first + position))
    first + position < end and found.is_cheapest(i, prices.board.map.trails, sites)
  }
}

pub type Survey {
  pub readonly prices: read Prices,
  pub readonly first: Size,
  pub readonly end: Size,
  pages: List<Page>,
  traffic: Traffic,
}
  claim @first <= @end and @pages.size == (@end - @first).ceil_div(page_size)
  claim every at, page in @pages {
    page.is_for(@prices)
      and page.first == @first + at * page_size
      and page.end == min(page.first + page_size, @end)
  }

pub fn Survey.new(prices: Prices, first: Size, end: Size) -> Survey {
  require first <= end
  claim result.prices == prices and result.first == first and result.end == end

  pages = parallel.filled_by((end - first).ceil_div(page_size), page => {
    start = first + page * page_size
    Page.new(prices, start, min(start + page_size, end))
  })

  traffic = parallel.fold(
    pages.size,
    4,
    Traffic.new(prices.board.map.trails.place_count),
    (edit traffic, page) => traffic.count(pages[page].networks),
    (edit traffic, take other) => traffic.add(other),
  )
  Survey { prices, first, end, pages, traffic }
}

fn Page.new(prices: Prices, first: Size, end: Size) -> Page {
  proved require end <= first + page_size
  claim result.is_for(prices) and result.first == first and result.end == end

  var page = Page { first, end, positions: [], networks: Networks.new() }
  var open = List<u16>(), rosters = List<Roster>(), paths = List<Path>()
  prices.deal.each_hand(first, end, (number, hand) => {
    invariant page.positions.size == page.networks.costs.size and open.size == rosters.size
    invariant every i, roster in rosters {
      first + open[i] < end and prices.board.has_roster(roster, prices.deal.hand(first + open[i]))
    }

    invariant every earlier in first..number {
      prices.price(earlier) is none
        or page.positions.has(u16(earlier - first))
        or open.has(u16(earlier - first))
    }

    position = number - first
    if not prices.board.is_possible(hand) { return }

    if prices.brackets.extend_network(prices.board, hand, edit paths) is some(cost) {
      page.positions.push(u16(position))
      page.networks.add(cost, paths)
    } else {
      open.push(u16(position))
      rosters.push(prices.board.roster(hand))
    }
  })

  solved = Solver.new(prices.board.map).networks(rosters)
  spec extended = page.positions
  for i, cost in solved.costs {
    invariant page.positions == extended + open[..i]
      and page.positions.size == page.networks.costs.size
    invariant has_networks(prices, first, end, page.positions, page.networks)

    page.positions.push(open[i])
    page.networks.add(cost, solved.paths_of(i))
  }

  page.networks.shrink()
  page
}

// Returns a quick upper bound on what a loss adds in all. `after` is the map without the segment.
// Here and below, the loss mustn't cut the map.
pub fn Survey.most_extra(self, after: Atlas) -> Int {
  @traffic.total_extra(@prices.board.map, after)
}

// `settled` counts the hands whose bounds meet after a loss. The others are open, and need tables.
pub type Estimate { pub readonly settled: Loss, open: List<Open>, most_open_extra: Int }

// `offset` counts from the survey's first hand.
data Open { offset: u32, cost_before: u16 }

pub fn Estimate.is_exact(self) -> Bool { @open.is_empty() }

pub fn Estimate.most_extra(self) -> i128 { @settled.total_extra + @most_open_extra }

// What a hand truly costs more on the map that's left.
spec fn extra_of(prices: Prices, after: Trails, number: Int) -> Int {
  opaque
  (price(after, sites_on(prices.board.deck, prices.deal.hand(number))) else 0)
    - (prices.price(number) else 0)
}

spec fn extras_of(prices: Prices, after: Trails, first: Int, end: Int) -> [Int] {
  range_list(first, end).map(number => extra_of(prices, after, number))
}

spec fn Survey.open_extras(self, after: Trails, open: [Open]) -> [Int] {
  open.map(one => extra_of(@prices, after, @first + one.offset))
}

// The estimate has the true extra cost of each hand in `first..end` that isn't open, and its bound
// on the open ones holds.
spec fn Survey.covers(self, estimate: Estimate, after: Trails, first: Int, end: Int) -> Bool {
  estimate.settled.tallies(
    extras_of(@prices, after, first, end),
    @open_extras(after, estimate.open),
  )
    and @open_extras(after, estimate.open).sum() <= estimate.most_open_extra
    and every one in estimate.open { @prices.price(@first + one.offset) == Int(one.cost_before) }
}

// It's right about the loss of its segment, over all of the survey's hands.
pub spec fn Survey.bears_out(self, estimate: Estimate) -> Bool {
  if @prices.board.map.trails.without([estimate.settled.segment.id]) returns after {
    @covers(estimate, after, @first, @end)
  }
}

fn Estimate.new(segment: Segment) -> Estimate {
  Estimate { settled: Loss { segment }, open: [], most_open_extra: 0 }
}

// Gets a much closer bound than `most_extra`, from the brackets of the board that's left.
pub fn Survey.estimate(self, segment: Segment) -> Estimate {
  require @prices.board.map.trails.segments.has(segment)
  claim result.settled.segment == segment and @bears_out(result)

  after = @prices.board.without(segment)
  if after.map.piece_of([segment.from, segment.to]) is none {
    panic("the loss leaves a way around")
  }

  detours = Detours.new(@prices.board.map, after.map)
  brackets = @prices.brackets.after_loss(after, detours)
  var whole = Estimate.new(segment)
  for at, part in parallel.map(@pages, page => @estimate_page(page, segment, detours, brackets)) {
    spec done = min(@first + at * page_size, @end)

    invariant whole.settled.segment == segment and @covers(whole, after.map.trails, @first, done)

    spec earlier = whole
    whole.settled.add(part.settled)
    whole.open.extend(part.open)
    whole.most_open_extra += part.most_open_extra
    proof estimates_add_up(
      self,
      after.map.trails,
      earlier,
      part,
      whole,
      @pages[at].first,
      @pages[at].end,
    )
  }

  whole
}

fn Survey.estimate_page(
  self,
  page: Page,
  segment: Segment,
  detours: Detours,
  brackets: Brackets,
) -> Estimate {
  proved require page.is_for(@prices), page.first >= @first
  proved require brackets.size == @prices.deal.size, brackets.board.deck == @prices.board.deck
  proved require detours.before == @prices.board.map.trails,
    detours.after == brackets.board.map.trails
  proved require is_loss(detours.before, segment, detours.after),
    not cuts_map(segment, detours.after)
  claim @covers(result, detours.after, page.first, page.end)

  var known = [(u16(0), 0); page_size]
  for i, extra in detours.extras_of(page.networks) {
    invariant every at, entry in known {
      if page.positions[..i].has(u16(at)) {
        is_bound(@prices, detours.after, page.first + at, entry.0, entry.1)
      } else {
        entry.1 == 0
      }
    }

    proof detour_is_a_bound(@prices, segment, brackets.board, page, i)
    known[page.positions[i]] = (page.networks.costs[i], extra)
  }

  var estimate = Estimate.new(segment)
  @prices.deal.each_hand(page.first, page.end, (number, hand) => {
    invariant @covers(estimate, detours.after, page.first, number)

    proof goes_on_to(@prices, segment, detours.after, page.first, number)
    (cost_before, extra) = known[number - page.first]
    prove if @prices.price(number) is none {
      extra == 0
    } else {
      is_bound(@prices, detours.after, number, cost_before, extra)
    }

    spec truth = extra_of(@prices, detours.after, number)
    prove extra != 0 or truth == 0
    if extra == 0 { return }

    bracket = brackets.around(hand)
    most = min(Int(bracket.high), cost_before + extra)
    prove max(bracket.low, cost_before) <= cost_before + truth <= most
    if most == max(bracket.low, cost_before) { return estimate.settled.count(cost_before, most) }

    spec pending = @open_extras(detours.after, estimate.open)
    estimate.open.push(Open { offset: u32(number - @first), cost_before })
    estimate.most_open_extra += most - cost_before
    prove @open_extras(detours.after, estimate.open) == pending + [truth]
  })

  estimate
}

// Prices the open hands, which makes the estimate exact.
pub fn Survey.finish(self, estimate: Estimate) -> Estimate {
  claim result.open.is_empty()
    and result.most_open_extra == 0
    and result.settled.segment == estimate.settled.segment
  claim if @bears_out(estimate) { @bears_out(result) }

  segment = estimate.settled.segment
  after = @prices.board.without(segment)
  open = estimate.open
  parts = parallel.filled_by(open.size.ceil_div(open_hands_at_once), part => {
    start = part * open_hands_at_once
    @price_open(after, segment, open[start..min(start + open_hands_at_once, open.size)])
  })

  var exact = Estimate { ..Estimate.new(segment), settled: estimate.settled }
  spec all = extras_of(@prices, after.map.trails, @first, @end)
  spec is_right = @covers(estimate, after.map.trails, @first, @end)
  for at, part in parts {
    invariant exact.settled.segment == segment
    invariant if is_right {
      exact.settled.tallies(
        all,
        @open_extras(after.map.trails, open[min(at * open_hands_at_once, open.size)..]),
      )
    }

    spec (start, end) = (at * open_hands_at_once, min((at + 1) * open_hands_at_once, open.size))
    prove @open_extras(after.map.trails, open[start..])
      == @open_extras(after.map.trails, open[start..end])
        + @open_extras(after.map.trails, open[end..])
    prove if is_right {
      part.tallies(@open_extras(after.map.trails, open[start..end]), [])
    }

    exact.settled.add(part)
  }

  exact
}

fn Survey.price_open(self, after: Board, segment: Segment, open: [Open]) -> Loss {
  spec knows_costs = every one in open {
    @prices.price(@first + one.offset) == Int(one.cost_before)
  }

  proved require after.deck == @prices.board.deck
  claim if knows_costs { result.tallies(@open_extras(after.map.trails, open), []) }

  var hand = List.filled(@prices.deal.size, Size(0)), rosters = List<Roster>()
  for at, one in open {
    invariant rosters.size == at and every i, roster in rosters {
      after.has_roster(roster, @prices.deal.hand(@first + open[i].offset))
    }

    @prices.deal.find_hand(@first + one.offset, edit hand)
    rosters.push(after.roster(hand))
  }

  var loss = Loss { segment }
  for i, cost in Solver.new(after.map).costs(rosters) {
    invariant if every one in open { @prices.price(@first + one.offset) == Int(one.cost_before) } {
      loss.tallies(@open_extras(after.map.trails, open[..i]), [])
    }

    proof unfold extra_of(@prices, after.map.trails, @first + open[i].offset)
    prove @open_extras(after.map.trails, open[..i + 1])
      == @open_extras(after.map.trails, open[..i])
        + [extra_of(@prices, after.map.trails, @first + open[i].offset)]
    loss.count(open[i].cost_before, Int(cost))
  }

  loss
}
