// Finds the hands that cost least compared with their cards priced one by one.
import ./game { Game }
import ./hands { Hand }
import ./pricer { Pricer }

pub data Bargain { hand: Hand, together: Int, apart: Int } where 0 <= together < apart

pub fn Bargain.saving(self) -> Int { @apart - @together }

// Returns at most `top` bargains. The largest saving is first, then the cheaper hand, and then the
// one that's dealt first.
pub fn best(game: Game, size: Size, top: Int) -> List<Bargain> {
  var pricer = Pricer.new(game.trails), kept = List<Bargain>()
  alone = game.cards.map(card => pricer.cost(card.sites))
  hands.each_hand(game.cards.size, size, hand => {
    together = pricer.cost(hands.sites_of(game.cards, hand)) else return
    apart = hand.sum(card => alone[card] else panic("a possible hand has only possible cards"))
    if together < apart { kept.push(Bargain { hand: copy hand, together, apart }) }
    if kept.size / 2 > top { keep_best(edit kept, top) }
  })

  keep_best(edit kept, top)
  kept
}

fn keep_best(edit bargains: List<Bargain>, top: Int) {
  bargains.sort_by(bargain => (-bargain.saving(), bargain.together))
  bargains.truncate(top)
}
