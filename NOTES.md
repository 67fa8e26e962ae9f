# Notes

## Open questions
- **Is a hand one network, or one for each card?** SPEC.md says that a network "connects all its
  sites", so a hand is priced as one network through every site on its cards. Two cards at opposite
  ends of the map therefore cost more together than apart, and a hand whose cards lie on two sides
  of a cut is impossible. If the game lets a player finish each card on a separate network, such
  hands are priced too high.

## Rules that must always hold
1. Every network that's shown connects all of its sites.
2. A network's cost is the exact sum of its segments, each counted once.
3. No cheaper network exists than the one that's priced.
4. Adding a card never makes a hand cheaper.
5. A hand that can't be connected is labeled impossible and has no price, and no other hand is.
6. No network uses a blocked segment.
7. A hand's price doesn't depend on which hands were priced before it.
