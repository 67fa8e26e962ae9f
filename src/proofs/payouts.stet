// Why trimming a shortlist as it grows loses no hand that belongs in it.
part of payouts

spec fn has_no_repeats(list: [Payout]) -> Bool {
  every j in 0..list.size {
    every i in 0..j { list[i].number != list[j].number }
  }
}

spec fn Payout.is_before(self, other: Payout) -> Bool {
  (gap, other_gap) = (max(@gap(:over), @gap(:under)), max(other.gap(:over), other.gap(:under)))
  gap > other_gap or (gap == other_gap and @number < other.number)
}

spec fn Shortlist.is_trimmed(self) -> Bool {
  @kept.size <= @top
    and (every j in 0..@kept.size {
      every i in 0..j { @kept[i].is_before(@kept[j]) }
    })
    and every payout in @seen {
      @kept.has(payout) or (@kept.size == @top and every one in @kept { one.is_before(payout) })
    }
}

// It holds just the hands before `end` that are on this side of even.
spec fn holds_side(seen: [Payout], game: Game, size: Size, side: Side, end: Int) -> Bool {
  (every payout in seen { payout.number < end and payout.is_true(game, size, side) })
    and every number, hand in all_hands(0, game.cards.size, size) {
      if number < end and gap_of(game, hand, side) > 0 {
        any payout in seen { payout.number == number }
      }
    }
}

spec fn Payouts.has_seen(self, game: Game, size: Size, top: Int, end: Int) -> Bool {
  @overpaid.top == top
    and @underpaid.top == top
    and holds_side(@overpaid.seen, game, size, :over, end)
    and holds_side(@underpaid.seen, game, size, :under, end)
}

// So `--top` only shortens a list.
pub proof fn shorter_is_a_start(
  game: Game,
  size: Size,
  side: Side,
  few: [Payout],
  top: Int,
  more: [Payout],
  higher: Int,
) {
  require are_worst(few, game, size, side, top),
    are_worst(more, game, size, side, higher),
    top <= higher

  claim few == more[..min(top, more.size)]

  agree_up_to(game, size, side, few, top, more, higher, min(top, max(few.size, more.size)))
}

proof fn agree_up_to(
  game: Game,
  size: Size,
  side: Side,
  few: [Payout],
  top: Int,
  more: [Payout],
  higher: Int,
  end: Int,
) {
  require are_worst(few, game, size, side, top), are_worst(more, game, size, side, higher)
  require 0 <= end <= top <= higher, end <= max(few.size, more.size)
  decreases end

  claim end <= few.size and end <= more.size and every i in 0..end { few[i] == more[i] }

  if end > 0 {
    at = end - 1
    agree_up_to(game, size, side, few, top, more, higher, at)
    if at < few.size { comes_no_later(game, size, side, few, top, more, higher, at) }
  }
}

// Where two lists first could differ, the other has this one's hand or a worse one.
proof fn comes_no_later(
  game: Game,
  size: Size,
  side: Side,
  one: [Payout],
  top: Int,
  other: [Payout],
  other_top: Int,
  at: Int,
) {
  require are_worst(one, game, size, side, top), are_worst(other, game, size, side, other_top)
  require 0 <= at < one.size,
    at < other_top,
    at <= other.size,
    every i in 0..at { one[i] == other[i] }

  claim at < other.size
    and (other[at] == one[at] or other[at].outranks(one[at].gap(side), one[at].number, side))
}
