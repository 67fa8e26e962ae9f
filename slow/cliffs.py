#!/usr/bin/env python3
# Looks for games on which the program picks a slow way to price hands. On each, every report has to
# be the same as the full table's, and can't take much longer.
#
#     slow/cliffs.py PROGRAM
import os
import random
import subprocess
import sys
import tempfile
import time

PROGRAM = sys.argv[1] if len(sys.argv) > 1 else os.environ["PROGRAM"]
REPORTS = [["hands"], ["bargains"], ["bargains", "--top", "2000"], ["losses"]]

# No hand can use this segment, but its cost leaves the whole game to the full table.
DETOUR = "places: Far, Away\nsegment Dear: Far, Away, 65534\n"
rng = random.Random(int(os.environ.get("SEED", 1)))


# A map is a list of segments. Its first places are the ones that cards may name.
def star(sites):
    return [(site, sites, 2) for site in range(sites)]


def wheel(sites):
    return star(sites) + [(site, (site + 1) % sites, 3) for site in range(sites)]


def two_hubs(sites):
    return [(site, sites + site % 2, 2) for site in range(sites)] + [(sites, sites + 1, 1)]


def grid(width):
    places = rng.sample(range(width * width), width * width)
    steps = [(at, at + 1) for at in range(len(places)) if (at + 1) % width]
    steps += [(at, at + width) for at in range(len(places) - width)]
    return [(places[a], places[b], rng.randint(1, 6)) for a, b in steps]


def draw_deck(cards, sites, fewest, most):
    return [rng.sample(range(sites), rng.randint(fewest, most)) for _ in range(cards)]


def game_text(segments, deck):
    places = 1 + max(max(a, b) for a, b, _ in segments)
    lines = ["places: " + ", ".join(f"P{place}" for place in range(places))]
    lines += [f"segment S{i}: P{a}, P{b}, {cost}" for i, (a, b, cost) in enumerate(segments)]
    lines += [f"card C{i}: " + ", ".join(f"P{p}" for p in sites) for i, sites in enumerate(deck)]
    return "\n".join(lines) + "\n"


def run(report, text, size, limit=None):
    """Returns the output and the time, with no output if it's stopped at the limit."""
    with tempfile.NamedTemporaryFile("w") as game:
        game.write(text)
        game.flush()
        words = [PROGRAM, report[0], game.name, *report[1:], "--size", str(size)]
        start = time.perf_counter()
        try:
            printed = subprocess.run(words, check=True, stdout=subprocess.PIPE, timeout=limit).stdout
        except subprocess.TimeoutExpired:
            printed = None
        return printed, time.perf_counter() - start


def compare(name, segments, deck, size):
    """Returns how many reports were too slow."""
    text, slow = game_text(segments, deck), 0
    for report in REPORTS:
        expected, full = run(report, text + DETOUR, size)
        printed, seconds = run(report, text, size, limit=3 * full + 1)
        assert printed in (None, expected), f"{name}: {report} differs from the full table's"
        slow += printed is None
        verdict = "  TOO SLOW" if printed is None else ""
        print(f"{name:26}{' '.join(report):20}{seconds:7.2f} s{full:7.2f} s{verdict}", flush=True)
    return slow


slow = 0
print(f"{'game':26}{'report':20}{'time':>9}{'full':>9}")
maps = {"star": star(16), "wheel": wheel(16), "two hubs": two_hubs(16), "grid": grid(5)}
for name, segments in maps.items():
    for cards, size in (30, 3), (24, 6), (19, 10):
        slow += compare(f"{name}, {size} of {cards}", segments, draw_deck(cards, 16, 3, 3), size)
sys.exit(f"{slow} reports were too slow" if slow else 0)
