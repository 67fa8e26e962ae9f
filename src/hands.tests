import random
import ./model
import ./pricer { Pricer }

test "every hand is dealt once, in order" {
  deck_size = each(1..7)
  for size in 1..=deck_size {
    var dealt = List<Hand>()
    each_hand(deck_size, size, hand => dealt.push(copy hand))
    expect dealt == model.all_hands(deck_size, size)
  }
}

test "adding a card never makes a hand cheaper, or makes an impossible one possible" (seed: u64) {
  var rng = random.new(seed)
  game = model.draw_game(edit rng)
  var pricer = Pricer.new(game.trails)
  for size in 1..model.deck_size {
    each_hand(model.deck_size, size, hand => {
      before = pricer.cost(sites_of(game.cards, hand))
      for card in 0..model.deck_size {
        after = pricer.cost(sites_of(game.cards, hand + [card])) else continue
        expect before is some(cost) and cost <= after
      }
    })
  }
}
