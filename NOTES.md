# Notes

## Open questions
- **Is a hand one network, or one for each card?** SPEC.md says that a network "connects all its
  sites", so a hand is priced as one network through every site on its cards. Two cards at opposite
  ends of the map therefore cost more together than apart, and a hand whose cards lie on two sides
  of a cut is impossible. If the game lets a player finish each card on a separate network, such
  hands are priced too high.
- **Are 24 sites in a hand enough?** SPEC.md gives no limit, but the method's time triples with each
  site, so a hand with more is refused unless it's impossible anyway. A deck may have any number.
- **Should too many sites be refused at the start?** Today a command stops only when it comes to such a
  hand, perhaps after hours, and `bargains` and `losses` then print nothing. It could check first, or
  label that hand and go on.
- **Is a card's fair reward just its cost?** The reports give costs, and leave turning them into
  points to the designer.

## Rules that must always hold
1. Every network that's shown connects all of its sites.
2. A network's cost is the exact sum of its segments, each counted once.
3. No cheaper network exists than the one that's priced.
4. Adding a card never makes a hand cheaper.
5. A hand that can't be connected is labeled impossible and has no price, and no other hand is.
6. No network uses a blocked segment.
7. A hand's price doesn't depend on which hands were priced before it.

## Other rules
- A possible hand is any `--size` different cards. A size above the deck's is refused, even the default.
- `hands` lists hands in the order of the file's cards.
- A bargain saves at least 1. Equal savings go by the cheaper hand, and then by that order.
- Losses go by hands made impossible, then by total extra cost, and then by the file's order. A hand
  that's already impossible isn't counted, and a segment whose loss changes nothing isn't listed.
- If several networks are cheapest, one is shown, and `cards` and `hand` may show different ones.
- Names are compared exactly, in the file and on the command line, apart from spaces around them. They
  can't hold control characters, and no two places, two segments or two cards share one.
- A line ends in LF or CR LF. A comment with any other line break inside it, such as a lone CR, is refused.
- Two segments may join the same places. A segment or a card that names a place twice is refused.
- One hand with too many sites stops the whole command, and `hands` has by then printed the earlier ones.
- The exit code is 0 even if hands are impossible. It's 1 for a mistake in the file or too many sites,
  and 2 for a wrong command line, a file that can't be read or output that can't be written.
