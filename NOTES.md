# Notes

## Rules that must always hold
1. A network that's shown connects all of its sites, uses no blocked segment, and costs the exact sum of
   its segments, each counted once.
2. No network is cheaper than a hand's price, whichever hands were priced before it.
3. Adding a card never makes a hand cheaper.
4. A hand that can't be connected is labeled impossible and has no price, however many sites it has,
   and no other hand is.
5. A command is refused for too many sites just if a hand or a card that it would price is too large,
   and it has then priced and printed nothing. The hand that it names really is too large, and has the
   number of sites that the message gives. *Too large* means more than 24 different sites, which can all be
   connected once the blocked segments are off the map.
6. With the fair rewards, before rounding, every card that has hands breaks even exactly.
7. A hand's profit is exactly its rewards less the cost that `hands` gives it, and an impossible hand
   never has one.
8. `--top` only shortens the lists of `losses` and `payouts`. It never changes a number, a count or the order.
9. `--distinct` only passes over hands, and each for sharing a card with an earlier line of its own list.
   So no two lines of a list share a card, each list starts with the same hand as without it, and every
   count, profit, reward and cost is the same.

## Other rules
- Equal profits in `payouts` go in the order of `hands`, and an even hand is never listed.
- A bargain saves at least 1. Equal savings go by the cheaper hand, and then by the order of `hands`.
- Losses go by hands made impossible, then by total extra cost, and then by the file's order. A hand
  that's already impossible isn't counted, and a segment whose loss changes nothing isn't listed.
- If several networks are cheapest, one is shown, and `cards` and `hand` may show different ones.
- A `--size` above the deck's is refused, even the default.
- A fair reward ignores the file's rewards. In `rewards`, a value that rounds to zero is never `-0.0`.
- Names are compared exactly, in the file and on the command line, apart from spaces around them. They
  can't hold control characters, and no two places, two segments or two cards share one.
- A line ends in LF or CR LF, and the file may start with a byte-order mark. A comment with any other line
  break inside it, such as a lone CR, is refused.
- Two segments may join the same places. A segment or a card that names a place twice is refused.
- A refusal for too many sites names the first such hand in the order of `hands`, which needn't be the
  largest. `bargains` and `rewards` also price each card alone, so if no hand is too large, they name the
  first card that is, as `cards` does. `hand` names its cards in the order given.
- A mistake in the file or on the command line is reported first, then the first card whose reward
  `payouts` lacks, even one that has no hands, and then a hand that's too large.
- The warning about large costs is given even if no hand uses a dear segment, or the deck is quick to price.
  If it can't be written, the command carries on.
- The exit code is 0 even if hands are impossible. It's 1 for a mistake in the file, a missing reward or
  too many sites, and 2 for a wrong command line, a file that can't be read or output that can't be
  written.
