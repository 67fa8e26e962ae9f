#!/usr/bin/env python3
# Checks that a small change to a deck makes only a small change to the time.
#
#     slow/jumps.py PROGRAM
import os
import random
import subprocess
import sys
import tempfile
import time

sys.dont_write_bytecode = True
sys.path.append(os.path.join(os.path.dirname(os.path.abspath(__file__)), "../test"))
import games

PROGRAM = sys.argv[1] if len(sys.argv) > 1 else os.environ["PROGRAM"]
jumps = []


def seconds(report, text, limit=None):
    """Returns infinity if it's stopped at the limit."""
    command, *options = report.split()
    with tempfile.NamedTemporaryFile("w") as game:
        game.write(text)
        game.flush()
        start = time.perf_counter()
        try:
            words = [PROGRAM, command, game.name, *options]
            subprocess.run(words, check=True, stdout=subprocess.DEVNULL, timeout=limit)
        except subprocess.TimeoutExpired:
            return float("inf")
        return time.perf_counter() - start


def compare(change, report, map_lines, deck, changed, factor, slack=0.1):
    before = seconds(report, games.text(map_lines, deck))
    after = seconds(report, games.text(map_lines, changed), limit=factor * before + slack)
    print(f"{change:30}{report:20}{before:7.2f} s{after:7.2f} s", flush=True)
    if after == float("inf"):
        jumps.append(f"{change}, {report}")


# The last card takes a deck to one table for all of its hands, or to more brackets than fit.
for camps, count, size in (18, 54, 6), (18, 81, 5), (20, 48, 5), (20, 34, 6):
    deck = games.camp_cards(camps, count)
    compare(f"card {count} on {camps} campsites", f"rewards --size={size}", games.CAMP_MAP, deck[:-1], deck, 1.6)

# The hands are the same in any order. With 18 campsites and these long tours, one table is quicker.
long_tours = [(f"L{t}", (games.campsites(18) * 2)[5 * t % 18 :][:6], 12) for t in range(10)]
for camps, count, tours in (20, 55, games.camp_tours(20)), (19, 40, games.camp_tours(19)), (18, 30, long_tours):
    short = games.camp_cards(camps, count)
    shuffled = random.Random(1).sample(short + tours, count + len(tours))
    orders = [short + tours, tours + short, shuffled]
    for report in "rewards --size=5", "bargains --size=5":
        for deck, changed in zip(orders, orders[1:] + orders[:1]):
            compare(f"the order on {camps} campsites", report, games.CAMP_MAP, deck, changed, 3)

# With the fifth tour, the largest cards add up to more sites than a hand may have, but no hand does.
for count, report in (35, "bargains --size=5"), (35, "rewards --size=5"), (150, "bargains --size=5"):
    deck = games.square_cards(count) + games.OVERLAPPING_TOURS
    compare(f"a fifth tour after {count} cards", report, games.SQUARE_MAP, deck[:-1], deck, 3, slack=1)

sys.exit(f"the time jumped for: {'; '.join(jumps)}" if jumps else 0)
