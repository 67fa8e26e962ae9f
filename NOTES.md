# Notes

## Open questions
None.

## Rules that must always hold
1. Every network that's shown connects all of its sites.
2. A network's cost is the exact sum of its segments, each counted once.
3. No cheaper network exists than the one that's priced.
4. Adding a card never makes a hand cheaper.
5. A hand that can't be connected is labeled impossible and has no price, however many sites it has,
   and no other hand is.
6. No network uses a blocked segment.
7. A hand's price doesn't depend on which hands were priced before it.
8. A command is refused for too many sites just if a hand or a card that it would price is too large,
   and it has then priced and printed nothing. *Too large* means more than 24 different sites, which
   can all be connected once the blocked segments are off the map.
9. The hand that a refusal names really is too large, and has the number of sites that the message gives.
10. `--top` only shortens the list of `losses`, and never changes its numbers or their order.
11. With the fair rewards, before rounding, every card that has hands breaks even exactly.
12. A hand's profit is exactly its rewards less the cost that `hands` gives it, and an impossible hand
    never has one.
13. `--top` only shortens the two lists of `payouts`, and never changes its counts.
14. `--distinct` never changes the counts, or a hand's profit, reward or cost.
15. With `--distinct`, no two listed overpaid hands share a card, and no two listed underpaid hands do.
16. With `--distinct`, each list starts with the same hand as without it, and a hand is passed over only
    for an earlier line of its own list.

## Other rules
- A hand is one network through all the sites on its cards, even where separate networks would be cheaper.
- A cost is not a reward. Rewards change no report but those of `rewards` and `payouts`.
- A possible hand is any `--size` different cards. A size above the deck's is refused, even the default.
- `hands` lists hands in the order of the file's cards.
- A bargain saves at least 1. Equal savings go by the cheaper hand, and then by that order.
- Losses go by hands made impossible, then by total extra cost, and then by the file's order. A hand
  that's already impossible isn't counted, and a segment whose loss changes nothing isn't listed.
- A fair reward ignores the file's rewards, and can be negative. Cards that have only one hand share its
  cost equally.
- `fair` and `profit` in `rewards` are exact values rounded to one decimal, with halves away from zero,
  and are never `-0.0`.
- A card's `profit` needs a reward on every card in its hands, and on no other.
- `payouts` needs a reward on every card, even one that has no hands. Equal profits go in the order of
  `hands`, and an even hand is never listed.
- With `payouts --distinct`, a card may be once in each list. The other commands refuse the option.
- If several networks are cheapest, one is shown, and `cards` and `hand` may show different ones.
- Names are compared exactly, in the file and on the command line, apart from spaces around them. They
  can't hold control characters, and no two places, two segments or two cards share one.
- A line ends in LF or CR LF. A comment with any other line break inside it, such as a lone CR, is refused.
- Two segments may join the same places. A segment or a card that names a place twice is refused.
- One hand that's too large refuses the whole command, and isn't labeled. A deck may have any number of sites.
- A refusal names the first such hand in the order of `hands`, which needn't be the largest. `cards` names
  the first such card in the file, and `hand` names its cards in the order given.
- `bargains` and `rewards` also price each card alone. If no hand is too large but a card is, they name the
  first such card.
- A mistake in the file or on the command line is reported first, then the first card whose reward
  `payouts` lacks, and then a hand that's too large.
- The warning about large costs goes by the map alone, so it's given even if no hand uses a dear segment, or
  the deck is quick to price. If it can't be written, the command carries on.
- The exit code is 0 even if hands are impossible. It's 1 for a mistake in the file, a missing reward or
  too many sites, and 2 for a wrong command line, a file that can't be read or output that can't be
  written.
