# Reviews

## 2027-01-09, at 944c6c6

**I found no bug.** Three gaps that NOTES.md or README.md already name could hurt a user, and are listed
below for the owner to decide.

What I tried:
- All seven commands on 9,144 random games, against a separate solver that also finds the fair rewards by
  elimination. They had 2 to 257 places, free, tied, parallel and huge costs, split maps, repeated cards,
  `--block`, and `--top` from 1 to 1,001. `--distinct` was compared with the rule in NOTES.md.
- 31 games of up to 19,900 hands and 18 sites, with and without a dear segment that forces the full table.
- 1,581 refusals for too many sites on split maps, for the hand named, the exit code and an empty output.
- A hand of 24 sites with a known price (5.5 minutes), a chain of 3,000 places, hands of 98 cards from 100,
  and the times of 15 shapes of game, up to a deck of 3,000.
- An empty file, a doubled one, a pipe, a full disk, CR LF and a lone CR, emoji and joiners in names, names
  like `-x` and `#1`, trailing comments, numbers out of range, and wrong or repeated options.

### For the owner to decide, worst first

The inputs come from `game.py CARDS UNIT TOURS`, which is at the end.

1. **`payouts --distinct` usually lists no underpaid hand on a full deck, and doesn't say why.** This is the
   open question in NOTES.md, and it's the usual case. I tried 60 random decks of 40 or 60 cards, with the
   default options and the fair rewards, rounded, plus 0 to 2. The ticket's table has 1 to 9 underpaid lines
   on 58 of them. The program listed fewer on all 58, and none on 55.
   - Input: `game.py 60 1 0`, with `payouts --distinct`.
   - The ticket asks for 10 underpaid lines, since "only a listed hand uses up its cards". The third is
     C5, C15, C19, at -33.
   - The program lists 6, and leaves that hand out though no line above it has any of its cards. That keeps
     rule 13, which the ticket's table would break.
2. **Costs in metres turn an instant answer into minutes.** README.md says to keep costs in small units, but
   the program gives no warning, and a hiking map could well be in metres.
   - `game.py 40 1 0` has costs of 1 to 6, and `bargains --size 5` takes 4 ms.
   - `game.py 40 250 0` is the same game with costs of 250 to 1,500, so it has the same answer, times 250.
     It had printed nothing when I stopped it after 7.5 minutes.
3. **A few long cards do the same.** README.md names both limits that are met here.
   - `game.py 35 1 4` has four cards of five sites from one trailhead, and `bargains --size 5` takes 15 s.
     `game.py 35 1 5` has a fifth, and had printed nothing after 7.5 minutes. Its five largest cards add up
     to 25 sites, though no hand has more than 21.
   - `game.py 60 1 0` has no card of more than three sites. `payouts --size 5` takes 4 s. With `--size 6`
     there are nine times the hands, some with more than 16 sites, and I stopped it after 10 minutes.

```python
import sys
cards, unit, tours = map(int, sys.argv[1:4])
print("places:", ", ".join(f"P{p}" for p in range(64)))
steps = [(p, p + 1) for p in range(64) if p % 8 < 7] + [(p, p + 8) for p in range(56)]
for i, (a, b) in enumerate(steps):
    print(f"segment S{i}: P{a}, P{b}, {(1 + i % 6) * unit}")
for c in range(cards):
    sites = {c, (c * 11 + 29) % 64} | ({(c * 23 + 7) % 64} if c % 2 else set())
    print(f"card C{c}:", ", ".join(f"P{p}" for p in sorted(sites)))
    print(f"reward C{c}: {12 * unit}")
for t in range(tours):
    print(f"card T{t}: P0,", ", ".join(f"P{3 + 3 * t + 15 * k}" for k in range(4)))
```

## 2027-01-09, at 72074fc

**I found two bugs, both of minutes where seconds would do, and no wrong answer.** The three gaps above are
still open. Times are on four cores, and the inputs come from `camps.py SITES CARDS TOURS`, at the end.

What I tried, where the last review didn't:
- 581 games of 20 to 254 places, on grids, hexes, rings, ladders, trees and hubs, with free and tied segments,
  and costs at the edges of 8-bit and 16-bit cells. `hands`, `bargains`, `losses` and `rewards` matched the
  full table, apart from 23 runs where that was too slow to wait for. A separate checker passed 7,694
  networks from `cards`.
- `losses` on 2.3 million hands with `--block`, against the full table. One core, and a free chain of 4,000 places.
- The largest `--top` and `--size`, `--block` on both sides of the command, other spellings of `--distinct`,
  a link, a file name that isn't UTF-8, a file cut short at every byte, and the 24 given cases.
- The times of 175 more games, of decks on each side of a jump in time, and of 100 decks in four orders each.

### Bugs, worst first

1. **The order of the cards in the file can turn seconds into minutes.**
   - Input: `camps.py 20 55 first`, with `rewards --size 5`. It has 144 places, 20 campsites, costs of 1 to 5,
     and 60 cards, of which five are tours of four or five sites. `camps.py 20 55 last` is the same game with
     those five cards at the end.
   - Right: about the same time for both, since they have the same hands. Only 19 of the 5,461,512 have more
     than 16 sites. README.md gives a whole deck the full table only if that "serves it better", and none of
     its other reasons applies.
   - The program takes 7 s with the tours last, and **194 s** with them first, on one core of the four. The
     rewards are the same. `hands` and `payouts` take the same two times.
   - It also happens by chance, though rarely. I tried 100 random decks of 40 cards with two to four sites,
     on 100 places with 20 campsites, with `rewards --size 5`. Two took over 40 s in one of their four orders,
     and at most 7 s in the others. I ran one to the end: 118 s, against 1.4 s.
2. **One more card can turn seconds into minutes.**
   - Input: `camps.py 18 54 none`, with `rewards --size 6`. It has 18 campsites and 54 cards of two sites, so
     no hand has more than 12.
   - Right: about 20 s. `camps.py 18 53 none` lacks only the last card, has 89% of the hands, and takes 18 s.
     Again, one table doesn't serve this deck better, and README.md gives no other reason for it.
   - The program takes **449 s**, on one core of the four.
   - On another map of 144 places, 18 campsites and `--size 5`, the jump is from 80 cards (20 s) to 81, which
     I stopped after 70 s. I saw none with 17 campsites, or on 64 places.

### For the owner to decide

1. **A few large hands make `losses` take minutes.** README.md names this gap. With `camps.py 20 45 last` and
   `--size 5`, `rewards` takes 3 s and `losses` 120 s, and it prints nothing until then.
2. **The largest hand needs gigabytes, and README.md gives only its time.** Add a card of 24 sites to
   `camps.py 20 0 none`, and `cards` takes 2.6 GB within 8 s. On a map of that size with costs in metres it
   took 4.7 GB, and on 64 places with small costs 1 GB.

```python
import sys, itertools
count, short, tours = int(sys.argv[1]), int(sys.argv[2]), sys.argv[3]
print("places:", ", ".join(f"P{p}" for p in range(144)))
steps = [(p, p + 1) for p in range(144) if p % 12 < 11] + [(p, p + 12) for p in range(132)]
for i, (a, b) in enumerate(steps):
    print(f"segment S{i}: P{a}, P{b}, {1 + i * i % 7}")
camps = [f"P{c * 31 % 144}" for c in range(count)]
pairs = list(itertools.combinations(camps, 2))
deck = [(f"C{c}", pairs[c * 37 % len(pairs)]) for c in range(short)]
long = [(f"T{t}", camps[3 * t:3 * t + 4 + t // 4]) for t in range(5)]
for name, sites in {"first": long + deck, "last": deck + long, "none": deck}[tours]:
    print(f"card {name}:", ", ".join(sites))
    print(f"reward {name}: 12")
```
