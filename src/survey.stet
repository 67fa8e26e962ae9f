// A cheapest network for each of a run of hands, and from those, what a lost segment adds to them.
import parallel
import ./atlas { Atlas, Path }
import ./brackets { Brackets }
import ./detours { Detours, Traffic }
import ./lineup { Lineup }
import ./losses { Loss }
import ./networks { Networks }
import ./prices { Prices }
import ./solver
import ./trails { Segment }

const page_size = 512
const open_hands_at_once = 160

// It has a network for each possible hand in `first..end`. `positions` count from `first`.
type Page { first: Size, end: Size, positions: List<u16>, networks: Networks }

pub type Survey { prices: read Prices, first: Size, pages: List<Page>, traffic: Traffic }

pub fn Survey.new(prices: Prices, first: Size, end: Size) -> Survey {
  pages = parallel.filled_by((end - first).ceil_div(page_size), page => {
    start = first + page * page_size
    Page.new(prices, start, min(start + page_size, end))
  })

  traffic = parallel.fold(
    pages.size,
    4,
    Traffic.new(prices.board.map.trails.place_count),
    (edit traffic, page) => traffic.count(pages[page].networks),
    (edit traffic, take other) => traffic.add(other),
  )
  Survey { prices, first, pages, traffic }
}

fn Page.new(prices: Prices, first: Size, end: Size) -> Page {
  var page = Page { first, end, positions: [], networks: Networks.new() }
  var open = List<u16>(), lineups = List<Lineup>(), paths = List<Path>()
  prices.deal.each_hand(first, end, (number, hand) => {
    position = number - first
    if not prices.board.is_possible(hand) { return }

    if prices.brackets.extend_network(prices.board, hand, edit paths) is some(cost) {
      page.positions.push(u16(position))
      page.networks.add(cost, paths)
    } else {
      open.push(u16(position))
      lineups.push(prices.board.lineup(hand))
    }
  })

  solved = solver.networks(prices.board.map, lineups)
  page.positions.extend(open)
  for i, cost in solved.costs { page.networks.add(cost, solved.paths_of(i)) }
  page.networks.shrink()
  page
}

// Returns a quick upper bound on what a loss adds in all. `after` is the map without the segment.
// Here and below, the loss mustn't cut the map.
pub fn Survey.most_extra(self, after: Atlas) -> Int {
  @traffic.total_extra(@prices.board.map, after)
}

// `settled` counts the hands whose bounds meet after a loss. The others are open, and need tables.
pub type Estimate { pub readonly settled: Loss, open: List<Open>, most_open_extra: Int }

// `offset` counts from the survey's first hand.
data Open { offset: u32, cost_before: u16 }

pub fn Estimate.is_exact(self) -> Bool { @open.is_empty() }

pub fn Estimate.most_extra(self) -> i128 { @settled.total_extra + @most_open_extra }

fn Estimate.new(segment: Segment) -> Estimate {
  Estimate { settled: Loss { segment }, open: [], most_open_extra: 0 }
}

// Gets a much closer bound than `most_extra`, from the brackets of the board that's left.
pub fn Survey.estimate(self, segment: Segment) -> Estimate {
  after = @prices.board.without(segment)
  detours = Detours.new(@prices.board.map, after.map)
  brackets = @prices.brackets.after_loss(after, detours)
  var whole = Estimate.new(segment)
  for part in parallel.map(@pages, page => @estimate_page(page, segment, detours, brackets)) {
    whole.settled.add(part.settled)
    whole.open.extend(part.open)
    whole.most_open_extra += part.most_open_extra
  }

  whole
}

fn Survey.estimate_page(
  self,
  page: Page,
  segment: Segment,
  detours: Detours,
  brackets: Brackets,
) -> Estimate {
  proved require brackets.size == @prices.deal.size, brackets.board.deck == @prices.board.deck

  var known = [(u16(0), 0); page_size]
  for i, extra in detours.extras_of(page.networks) {
    known[page.positions[i]] = (page.networks.costs[i], extra)
  }

  var estimate = Estimate.new(segment)
  @prices.deal.each_hand(page.first, page.end, (number, hand) => {
    (cost_before, extra) = known[number - page.first]
    if extra == 0 { return }

    bracket = brackets.around(hand)
    most = min(Int(bracket.high), cost_before + extra)
    if most == max(bracket.low, cost_before) { return estimate.settled.count(cost_before, most) }
    estimate.open.push(Open { offset: u32(number - @first), cost_before })
    estimate.most_open_extra += most - cost_before
  })

  estimate
}

// Prices the open hands, which makes the estimate exact.
pub fn Survey.finish(self, estimate: Estimate) -> Estimate {
  segment = estimate.settled.segment
  after = @prices.board.without(segment)
  parts = parallel.map(estimate.open.chunks(open_hands_at_once).list(), open => {
    var hand = List.filled(@prices.deal.size, Size(0)), part = Loss { segment }
    var lineups = List<Lineup>()
    for one in open {
      @prices.deal.find_hand(@first + one.offset, edit hand)
      lineups.push(after.lineup(hand))
    }

    for i, cost in solver.costs(after.map, lineups) { part.count(open[i].cost_before, Int(cost)) }
    part
  })

  var exact = Estimate { ..Estimate.new(segment), settled: estimate.settled }
  for part in parts { exact.settled.add(part) }
  exact
}
