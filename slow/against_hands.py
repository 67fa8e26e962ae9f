#!/usr/bin/env python3
# Checks that `rewards` and `payouts` need little more time and memory than `hands` does.
#
#     slow/against_hands.py PROGRAM
import os
import random
import subprocess
import sys
import tempfile
import time

PROGRAM = sys.argv[1] if len(sys.argv) > 1 else os.environ["PROGRAM"]
rng = random.Random(int(os.environ.get("SEED", 1)))

# Each is the width of a square map, the cards in the deck, the sites on a card and the hand's size.
GAMES = {
    "a million hands of two": (8, 1415, 2, 2),
    "a million hands of three": (8, 183, 3, 3),
    "a million hands of four": (8, 72, 2, 4),
    "one table for the deck": (3, 23, 2, 11),
    "most of the deck": (3, 400, 2, 398),
    "a slow table to set up": (50, 40, 2, 2),
    "large cards alone": (8, 4, 18, 1),
}


def write_game(game, width, cards, sites):
    places = range(width * width)
    links = [(p, p + 1) for p in places if (p + 1) % width] + [(p - width, p) for p in places[width:]]
    print("places:", ", ".join(f"P{p}" for p in places), file=game)
    for i, (a, b) in enumerate(links):
        print(f"segment S{i}: P{a}, P{b}, {rng.randint(1, 6)}", file=game)
    for i in range(cards):
        print(f"card C{i}:", ", ".join(f"P{p}" for p in rng.sample(places, sites)), file=game)
        print(f"reward C{i}: {rng.randint(5, 25)}", file=game)
    game.flush()


def measure(words):
    """Returns the seconds and the megabytes of one run."""
    start = time.perf_counter()
    _, status, usage = os.wait4(subprocess.Popen(words, stdout=subprocess.DEVNULL).pid, 0)
    assert status == 0, words
    return time.perf_counter() - start, usage.ru_maxrss / 1024


costly = 0
print(f"{'game':26}{'hands':>17}{'rewards':>17}{'payouts':>17}")
for name, (width, cards, sites, size) in GAMES.items():
    with tempfile.NamedTemporaryFile("w") as game:
        write_game(game, width, cards, sites)
        hands, *others = [
            min(measure([PROGRAM, command, game.name, f"--size={size}"]) for _ in range(3))
            for command in ("hands", "rewards", "payouts")
        ]
    print(f"{name:26}" + "".join(f"{s:7.2f} s{mb:5.0f} MB" for s, mb in [hands, *others]), flush=True)
    costly += sum(s > 1.5 * hands[0] + 0.05 or mb > 1.25 * hands[1] for s, mb in others)
sys.exit(f"{costly} reports needed too much" if costly else 0)
