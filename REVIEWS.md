# Reviews

## 2027-01-09, at 944c6c6

**I found no bug.** Three gaps that NOTES.md or README.md already name could hurt a user, and are listed
below for the owner to decide.

What I tried:
- All seven commands on 9,144 random games, against a separate solver that also finds the fair rewards by
  elimination. They had 2 to 257 places, free, tied, parallel and huge costs, split maps, repeated cards,
  `--block`, and `--top` from 1 to 1,001. `--distinct` was compared with the rule in NOTES.md.
- 31 games of up to 19,900 hands and 18 sites, with and without a dear segment that forces the full table.
- 1,581 refusals for too many sites on split maps, for the hand named, the exit code and an empty output.
- A hand of 24 sites with a known price (5.5 minutes), a chain of 3,000 places, hands of 98 cards from 100,
  and the times of 15 shapes of game, up to a deck of 3,000.
- An empty file, a doubled one, a pipe, a full disk, CR LF and a lone CR, emoji and joiners in names, names
  like `-x` and `#1`, trailing comments, numbers out of range, and wrong or repeated options.

### For the owner to decide, worst first

The inputs come from `game.py CARDS UNIT TOURS`, which is at the end.

1. **`payouts --distinct` usually lists no underpaid hand on a full deck, and doesn't say why.** This is the
   open question in NOTES.md, and it's the usual case. I tried 60 random decks of 40 or 60 cards, with the
   default options and the fair rewards, rounded, plus 0 to 2. The ticket's table has 1 to 9 underpaid lines
   on 58 of them. The program listed fewer on all 58, and none on 55.
   - Input: `game.py 60 1 0`, with `payouts --distinct`.
   - The ticket asks for 10 underpaid lines, since "only a listed hand uses up its cards". The third is
     C5, C15, C19, at -33.
   - The program lists 6, and leaves that hand out though no line above it has any of its cards. That keeps
     rule 13, which the ticket's table would break.
2. **Costs in metres turn an instant answer into minutes.** README.md says to keep costs in small units, but
   the program gives no warning, and a hiking map could well be in metres.
   - `game.py 40 1 0` has costs of 1 to 6, and `bargains --size 5` takes 4 ms.
   - `game.py 40 250 0` is the same game with costs of 250 to 1,500, so it has the same answer, times 250.
     It had printed nothing when I stopped it after 7.5 minutes.
3. **A few long cards do the same.** README.md names both limits that are met here.
   - `game.py 35 1 4` has four cards of five sites from one trailhead, and `bargains --size 5` takes 15 s.
     `game.py 35 1 5` has a fifth, and had printed nothing after 7.5 minutes. Its five largest cards add up
     to 25 sites, though no hand has more than 21.
   - `game.py 60 1 0` has no card of more than three sites. `payouts --size 5` takes 4 s. With `--size 6`
     there are nine times the hands, some with more than 16 sites, and I stopped it after 10 minutes.

```python
import sys
cards, unit, tours = map(int, sys.argv[1:4])
print("places:", ", ".join(f"P{p}" for p in range(64)))
steps = [(p, p + 1) for p in range(64) if p % 8 < 7] + [(p, p + 8) for p in range(56)]
for i, (a, b) in enumerate(steps):
    print(f"segment S{i}: P{a}, P{b}, {(1 + i % 6) * unit}")
for c in range(cards):
    sites = {c, (c * 11 + 29) % 64} | ({(c * 23 + 7) % 64} if c % 2 else set())
    print(f"card C{c}:", ", ".join(f"P{p}" for p in sorted(sites)))
    print(f"reward C{c}: {12 * unit}")
for t in range(tours):
    print(f"card T{t}: P0,", ", ".join(f"P{3 + 3 * t + 15 * k}" for k in range(4)))
```
