#!/usr/bin/env python3
# Checks that `rewards` and `payouts` need little more time and memory than `hands` does.
#
#     slow/against_hands.py PROGRAM
import os
import random
import subprocess
import sys
import tempfile
import time

sys.dont_write_bytecode = True
sys.path.append(os.path.join(os.path.dirname(os.path.abspath(__file__)), "../test"))
import games

PROGRAM = sys.argv[1] if len(sys.argv) > 1 else os.environ["PROGRAM"]
rng = random.Random(int(os.environ.get("SEED", 1)))

# Each is the width of a square map, the cards in the deck, the sites on a card and the hand's size.
GAMES = {
    "a million hands of two": (8, 1415, 2, 2),
    "a million hands of three": (8, 183, 3, 3),
    "a million hands of four": (8, 72, 2, 4),
    "one table for the deck": (3, 23, 2, 11),
    "most of the deck": (3, 400, 2, 398),
    "a slow table to set up": (50, 40, 2, 2),
    "large cards alone": (8, 4, 18, 1),
}


def write_game(path, width, cards, sites):
    grid = games.grid(width, lambda _: rng.randint(1, 6))
    deck = [(f"C{i}", rng.sample(range(width * width), sites), rng.randint(5, 25)) for i in range(cards)]
    games.write(path, grid, deck)


def measure(words):
    """Returns the seconds and the megabytes of one run."""
    start = time.perf_counter()
    _, status, usage = os.wait4(subprocess.Popen(words, stdout=subprocess.DEVNULL).pid, 0)
    assert status == 0, words
    return time.perf_counter() - start, usage.ru_maxrss / 1024


costly = 0
print(f"{'game':26}{'hands':>17}{'rewards':>17}{'payouts':>17}")
for name, (width, cards, sites, size) in GAMES.items():
    with tempfile.NamedTemporaryFile("w") as game:
        write_game(game.name, width, cards, sites)
        hands, *others = [
            min(measure([PROGRAM, command, game.name, f"--size={size}"]) for _ in range(3))
            for command in ("hands", "rewards", "payouts")
        ]
    print(f"{name:26}" + "".join(f"{s:7.2f} s{mb:5.0f} MB" for s, mb in [hands, *others]), flush=True)
    costly += sum(s > 1.5 * hands[0] + 0.05 or mb > 1.25 * hands[1] for s, mb in others)
sys.exit(f"{costly} reports needed too much" if costly else 0)
