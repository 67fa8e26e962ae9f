#!/usr/bin/env python3
# Runs the built program, $PROGRAM, on a board-sized map of 71 places. That is too large for brute
# force, so the reports are compared with a plain solver and with each other.
#
# The argument is the number of cards. It's small by default, since a development build has no
# vector code and is some 50 times slower. slow/full_deck.sh uses a whole deck.
import functools
import heapq
import itertools
import math
import os
import random
import subprocess
import sys

sys.dont_write_bytecode = True
import games

WIDTH, HEIGHT = 10, 7
CARDS = int(sys.argv[1]) if len(sys.argv) > 1 else 14
rng = random.Random(1)

cove = WIDTH * HEIGHT  # One more place, at the end of the last segment.
links = games.grid_links(WIDTH, HEIGHT) + [(0, cove)]
segments = [(a, b, rng.randint(1, 9)) for a, b in links]
ferry = f"S{len(links) - 1}"
cards = {f"C{i}": rng.sample(range(cove), rng.randint(2, 3)) for i in range(CARDS)}
cards["C0"].append(cove)
games.write("game", games.map_of(range(cove + 1), segments), games.deck_of(cards.values()))

exits = [[] for _ in range(cove + 1)]
for a, b, cost in segments:
    exits[a].append((b, cost))
    exits[b].append((a, cost))


@functools.cache
def plain_row(sites):
    """Returns the cost of connecting the sites and each place, by Dijkstra's method."""
    first, rest = sites[0], sites[1:]
    queue = [] if rest else [(0, first)]
    for size in range(1, len(sites)):
        for part in itertools.combinations(rest, size):
            one, other = plain_row(part), plain_row(tuple(s for s in sites if s not in part))
            queue += [(one[p] + other[p], p) for p in one]
    heapq.heapify(queue)
    row = {}
    while len(row) < len(exits):
        cost, place = heapq.heappop(queue)
        if place not in row:
            row[place] = cost
            for onward, step in exits[place]:
                heapq.heappush(queue, (cost + step, onward))
    return row


def report(command, *options):
    words = [os.environ["PROGRAM"], command, "game", *options]
    lines = subprocess.run(words, check=True, capture_output=True, text=True).stdout.splitlines()
    return [line.replace(",", "").split() for line in lines[1:]]


def prices(*options):
    rows = report("hands", *options)
    return {tuple(hand): None if cost == "impossible" else int(cost) for cost, *hand in rows}


ones, twos, threes = (prices("--size", size) for size in "123")
assert list(threes) == list(itertools.combinations(cards, 3))

for hand in rng.sample(list(threes), 15):
    first, *rest = sorted({site for card in hand for site in cards[card]})
    assert threes[hand] == plain_row(tuple(rest))[first], hand

for hand, cost in threes.items():
    assert all(twos[fewer] <= cost for fewer in itertools.combinations(hand, 2)), hand

savings = {hand: sum(ones[card,] for card in hand) - cost for hand, cost in threes.items()}
best = sorted(threes, key=lambda hand: (-savings[hand], threes[hand]))[:10]
assert [(int(row[0]), tuple(row[3:])) for row in report("bargains")] == [
    (savings[hand], hand) for hand in best
]

losses = report("losses", "--top", "5")
assert losses[0] == [str(math.comb(CARDS - 1, 2)), "0", "-", "-", ferry]  # The hands that hold C0.
assert all((cost is None) == ("C0" in hand) for hand, cost in prices("--block", ferry).items())
for *counts, name in losses[1:]:
    extras = [cost - threes[hand] for hand, cost in prices("--block", name).items()]
    assert counts == [str(n) for n in (0, sum(map(bool, extras)), sum(extras), max(extras))], name
