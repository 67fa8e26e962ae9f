#!/usr/bin/env python3
# Runs `rewards` and `payouts` of the built program, $PROGRAM, on a deck with 1,028,790 hands, and works
# out what they should print from what `hands` does. The fair rewards come from solving the break-even
# equations by elimination, which knows nothing of the program's formula.
import itertools
import math
import os
import random
import subprocess
import sys
from fractions import Fraction

sys.dont_write_bytecode = True
import games

PLACES, CARDS, SIZE = 16, 72, 4
rng = random.Random(1)

# The map is a ring and an island. Six cards lie on the island, and the last one can't be connected.
deck = [rng.sample(range(PLACES), 2) for _ in range(CARDS - 7)]
for _ in range(6):
    deck.insert(rng.randrange(len(deck)), rng.sample(range(PLACES, PLACES + 4), 2))
deck.append([0, PLACES])
links = [(p, (p + 1) % PLACES) for p in range(PLACES)] + [(p, p + 1) for p in range(PLACES, PLACES + 3)]
rewards = [rng.randint(5, 15) for _ in deck]
segments = [(a, b, rng.randint(1, 6)) for a, b in links]
games.write("game", games.map_of(range(PLACES + 4), segments), games.deck_of(deck, rewards))


def report(command, *options, size=SIZE):
    words = [os.environ["PROGRAM"], command, "game", f"--size={size}", *options]
    return subprocess.run(words, check=True, capture_output=True, text=True).stdout.splitlines()


def solve(rows):
    """Each row is an equation's coefficients, and then its right side."""
    rows = [[Fraction(x) for x in row] for row in rows]
    for i in range(len(rows)):
        pivot = [x / rows[i][i] for x in rows[i]]
        rows = [[x - row[i] * y for x, y in zip(row, pivot)] for row in rows]
        rows[i] = pivot
    return [row[-1] for row in rows]


def rounded(value):
    tenths = math.floor(abs(value) * 10 + Fraction(1, 2))
    return f"{'-' if value < 0 and tenths else ''}{tenths // 10}.{tenths % 10}"


costs = [line.split()[0] for line in report("hands")[1:]]
hands = zip(itertools.combinations(range(CARDS), SIZE), costs, strict=True)
priced = [(hand, int(cost)) for hand, cost in hands if cost != "impossible"]

# A card's row counts the hands that it shares with each card, and ends in what its hands cost.
shared = [[0] * (CARDS + 1) for _ in deck]
for hand, cost in priced:
    for card in hand:
        shared[card][CARDS] += cost
        for other in hand:
            shared[card][other] += 1

fair = solve(shared[:-1] + [[0] * (CARDS - 1) + [1, 0]])
alone = [line.split()[0] for line in report("hands", size=1)[1:]]
expected = []
for card, row in enumerate(shared[:-1]):
    profit = Fraction(sum(n * reward for n, reward in zip(row, rewards)) - row[CARDS], row[card])
    expected.append([alone[card], row[card], rounded(fair[card]), rewards[card], rounded(profit)])
expected.append(["impossible", 0, "-", rewards[-1], "-"])
for card, (line, row) in enumerate(zip(report("rewards")[1:], expected, strict=True)):
    assert line.split() == [*map(str, row), f"C{card}"], (line, row)

paid = [(sum(rewards[card] for card in hand) - cost, cost, hand) for hand, cost in priced]
over = sorted((one for one in paid if one[0] > 0), key=lambda one: -one[0])
under = sorted((one for one in paid if one[0] < 0), key=lambda one: one[0])
even, impossible = len(paid) - len(over) - len(under), len(costs) - len(paid)


def payouts(lines):
    return [
        f"hands: {len(over)} overpaid, {even} even, {len(under)} underpaid, {impossible} impossible",
        "",
        "profit  reward  cost  cards",
    ] + [
        f"{profit:6}  {profit + cost:6}  {cost:4}  C{', C'.join(map(str, hand))}"
        for profit, cost, hand in lines
    ]


for top in 10, len(costs):
    assert report("payouts", f"--top={top}") == payouts(over[:top] + under[:top]), top

# With `--distinct`, each list uses up its own cards.
lists = [], []
for ranking, lines in zip((over, under), lists):
    used = set()
    for profit, cost, hand in ranking:
        if used.isdisjoint(hand):
            used.update(hand)
            lines.append((profit, cost, hand))
assert all(len(lines) > 1 for lines in lists), lists
for top in 1, len(costs):
    assert report("payouts", "--distinct", f"--top={top}") == payouts(lists[0][:top] + lists[1][:top]), top
