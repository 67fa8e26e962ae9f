// A cheapest network for each of a run of hands, and from those, what a lost segment adds to them.
import parallel
import ./atlas { Atlas }
import ./board { Board }
import ./brackets { Brackets }
import ./detours { Detours, Traffic }
import ./lineup { Lineup }
import ./losses { Loss }
import ./prices { Prices }
import ./solver { Networks }
import ./trails { Segment }

const page_size = 512

// It has a network for each possible hand in `first..end`. `positions` count from `first`.
type Page { first: Size, end: Size, positions: List<u16>, networks: Networks }

pub type Survey { prices: read Prices, pages: List<Page>, traffic: Traffic }

pub fn Survey.new(prices: Prices, first: Size, end: Size) -> Survey {
  pages = parallel.filled_by((end - first).ceil_div(page_size), page => {
    start = first + page * page_size
    Page.new(prices, start, min(start + page_size, end))
  })

  traffic = parallel.fold(
    pages.size,
    4,
    Traffic.new(prices.board.map.trails.place_count),
    (edit traffic, page) => traffic.count(pages[page].networks),
    (edit traffic, take other) => traffic.add(other),
  )
  Survey { prices, pages, traffic }
}

fn Page.new(prices: Prices, first: Size, end: Size) -> Page {
  var positions = List<u16>(), lineups = List<Lineup>(), position: u16 = 0
  prices.deal.each_hand(first, end, hand => {
    if prices.board.is_possible(hand) {
      positions.push(position)
      lineups.push(prices.board.lineup(hand))
    }

    position += 1
  })

  Page { first, end, positions, networks: solver.networks(prices.board.map, lineups) }
}

// Returns a quick upper bound on what a loss adds in all. `after` is the map without the segment,
// and mustn't have been cut by that, here or below.
pub fn Survey.most_extra(self, after: Atlas) -> Int {
  @traffic.total_extra(Detours.new(@prices.board.map, after))
}

// Returns none if the loss turns out to add less than `least_extra` in all.
pub fn Survey.loss(self, segment: Segment, after: Board, least_extra: i128) -> Loss? {
  detours = Detours.new(@prices.board.map, after.map)
  brackets = @prices.brackets.after_loss(after, detours)
  drafts = parallel.map(@pages, page => page.draft(@prices, segment, detours, brackets, after))
  if drafts.sum(draft => draft.loss.total_extra + draft.most_open_extra) < least_extra {
    return none
  }

  var whole = Loss { segment }
  for part in parallel.map(drafts, draft => draft.finish(after.map)) { whole.add(part) }
  whole
}

// `loss` counts the hands whose bounds meet. The others are open, and need tables.
type Draft { loss: Loss, open: List<Lineup>, costs_before: List<u16>, most_open_extra: Int }

fn Page.draft(
  self,
  prices: Prices,
  segment: Segment,
  detours: Detours,
  brackets: Brackets,
  after: Board,
) -> Draft {
  var known = List.filled(@end - @first, (u16(0), 0))
  for i, extra in detours.extras_of(@networks) {
    known[@positions[i]] = (@networks.costs[i], extra)
  }

  var draft = Draft { loss: Loss { segment }, open: [], costs_before: [], most_open_extra: 0 }
  var position = 0
  prices.deal.each_hand(@first, @end, hand => {
    (before, extra) = known[position]
    position += 1
    if extra == 0 { return }

    bracket = brackets.around(hand)
    most = min(Int(bracket.high), before + extra)
    if most == max(bracket.low, before) { return draft.loss.count(before, most) }
    draft.open.push(after.lineup(hand))
    draft.costs_before.push(before)
    draft.most_open_extra += most - before
  })

  draft
}

fn Draft.finish(self, after: Atlas) -> Loss {
  var loss = copy @loss
  for i, cost in solver.costs(after, @open) { loss.count(@costs_before[i], Int(cost)) }
  loss
}
