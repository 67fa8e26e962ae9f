import random
import ./game { Card }
import ./model { draw_cards, run_of_places, star }
import ./trails { Segment, Trails }

// The first is for pricing every hand, and the second for a search.
fn choices(trails: Trails, deck: [Card], size: Size) -> (Bool, Bool) {
  deal = Deal.new(deck.size, size) else panic("it's a small deck")
  board = Board.new(trails, copy deck)
  (one_table_for_large_hands(board, deal) is not none, search_favors_one_table(board, size))
}

// On a star, the pruned table gives up on a hand of ten sites or more.
test "the order of the cards doesn't change the choice of table" (seed: u64) {
  set_time_limit(120s)
  var rng = random.new(seed)
  (places, tour_count) = (13 + rng.below(2), 3 + rng.below(2))
  tours = draw_cards(edit rng, tour_count, places, 6)
  short = draw_cards(edit rng, 40, places, 2)
  var shuffled = tours + short
  rng.shuffle(edit shuffled)
  expected = choices(star(places), short + tours, 3)
  expect choices(star(places), tours + short, 3) == expected
  expect choices(star(places), shuffled, 3) == expected
}

// The map is a chain, where the pruned table only gives up on a hand of more than 16 sites.
test "one large hand doesn't choose the table for a deck, and hundreds do" {
  set_time_limit(120s)
  var rng = random.new(1)
  chain = model.chain(18)
  tours = List.filled_by(3, i => Card { name: "", sites: run_of_places(6 * i, 6) })
  short = draw_cards(edit rng, 40, 18, 2)
  expect choices(chain, tours + short, 3) == (false, false)

  // They're one in 110, which is too few for a search to count on meeting.
  many_tours = List.filled_by(21, i => tours[i % 3])
  expect choices(chain, short + many_tours, 3) == (true, false)
}

// Together the stars have too many sites for one table, and so has the card that joins them.
test "one table needs room only for the largest piece that has hands" {
  set_time_limit(120s)
  var rng = random.new(1), trails = star(13)
  trails.place_count *= 2
  for spoke in star(13).segments {
    trails.segments.push(Segment {
      ..spoke,
      id: spoke.id + 13,
      from: spoke.from + 14,
      to: spoke.to + 14,
    })
  }

  var deck = draw_cards(edit rng, 20, 13, 6)
  for edit card in deck[10..] { card.sites = card.sites.map(site => site + 14) }
  deck.push(Card { name: "", sites: run_of_places(0, 28) })
  deal = Deal.new(deck.size, 5) else panic("it's a small deck")
  expect one_table_for_large_hands(Board.new(trails, deck), deal) == 13
}
