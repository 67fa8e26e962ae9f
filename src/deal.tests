import ./model

test "any run of hands is dealt as the model deals it" {
  deck_size = each(1..6)
  for size in 1..=deck_size {
    deal = Deal.new(deck_size, size) else panic("it's small")
    all = model.all_hands(deck_size, size)
    expect deal.count == all.size
    for first in 0..all.size {
      var dealt = List<Hand>()
      deal.each_hand(first, all.size, (number, hand) => {
        expect number == first + dealt.size
        dealt.push(copy hand)
      })

      expect dealt == all[first..]
    }
  }
}

test "hands beyond counting make no deal" {
  expect Deal.new(1000, 16) is none
  expect Deal.new(1000, 3)?.count == 166_167_000
}

test "a hand without one of its cards is found by its number" {
  size = each(1..5)
  deal = Deal.new(6, size) else panic("it's small")
  all = model.all_hands(6, size)
  for larger in model.all_hands(6, size + 1) {
    var found = List<(Hand, Size)>()
    deal.each_remainder(larger, (number, card) => found.push((all[number], card)))
    expect found == larger.map(card => (larger.filter(other => other != card), card))
  }
}

test "a finder finds every hand by its number" {
  deck_size = each(1..8)
  for size in 1..=deck_size {
    finder = HandFinder.new(deck_size, size) else panic("there are few hands")
    for number, hand in model.all_hands(deck_size, size) { expect finder.find(number) == hand }
  }
}

test "it does so where a deal has too many smaller hands to count" {
  finder = HandFinder.new(100, 99) else panic("there are only 100 hands")
  expect Deal.new(100, 99) is none
  expect finder.find(0) == List.filled_by(99, card => Size(card))
  expect finder.find(99) == List.filled_by(99, card => Size(card + 1))
}
