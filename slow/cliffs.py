#!/usr/bin/env python3
# Looks for games on which the program picks a slow way to price hands. No report may take much longer
# than the plain table would, or than the deck's few large hands do by themselves.
#
#     slow/cliffs.py PROGRAM
import itertools
import os
import random
import subprocess
import sys
import tempfile
import time

sys.dont_write_bytecode = True
sys.path.append(os.path.join(os.path.dirname(os.path.abspath(__file__)), "../test"))
import games

PROGRAM = sys.argv[1] if len(sys.argv) > 1 else os.environ["PROGRAM"]
REPORTS = [["hands"], ["bargains"], ["bargains", "--top", "2000"], ["losses"]]

# No hand can use this segment, but its cost leaves the whole game to the plain table.
DETOUR = "places: Far, Away\nsegment Dear: Far, Away, 65534\n"
rng = random.Random(int(os.environ.get("SEED", 1)))


# A map is a list of segments. Its first places are the ones that cards may name.
def star(sites):
    return [(site, sites, 2) for site in range(sites)]


def wheel(sites):
    return star(sites) + [(site, (site + 1) % sites, 3) for site in range(sites)]


def two_hubs(sites):
    return [(site, sites + site % 2, 2) for site in range(sites)] + [(sites, sites + 1, 1)]


def grid(width):
    places = rng.sample(range(width * width), width * width)
    return [(places[a], places[b], rng.randint(1, 6)) for a, b in games.grid_links(width, width)]


def draw_deck(cards, sites, fewest, most):
    return [rng.sample(range(sites), rng.randint(fewest, most)) for _ in range(cards)]


def game_text(segments, deck):
    places = 1 + max(max(a, b) for a, b, _ in segments)
    return games.text(games.map_of(range(places), segments), games.deck_of(deck))


def run(report, text, limit=None):
    """Returns the output and the time, with no output if it's stopped at the limit."""
    with tempfile.NamedTemporaryFile("w") as game:
        game.write(text)
        game.flush()
        words = [PROGRAM, report[0], game.name, *report[1:]]
        start = time.perf_counter()
        try:
            printed = subprocess.run(words, check=True, capture_output=True, timeout=limit).stdout
        except subprocess.TimeoutExpired:
            printed = None
        return printed, time.perf_counter() - start


def note(name, report, printed, seconds, yardstick):
    """Prints a line of the results, and returns whether the report was too slow."""
    verdict = "  TOO SLOW" if printed is None else ""
    print(f"{name:26}{' '.join(report):20}{seconds:7.2f} s{yardstick:7.2f} s{verdict}", flush=True)
    return printed is None


def against_plain_table(name, segments, deck, size):
    text, slow = game_text(segments, deck), 0
    for report in REPORTS:
        expected, plain = run([*report, f"--size={size}"], text + DETOUR)
        printed, seconds = run([*report, f"--size={size}"], text, limit=3 * plain + 1)
        assert printed in (None, expected), f"{name}: {report} differs from the plain table's"
        slow += note(name, report, printed, seconds, plain)
    return slow


def against_large_hands(name, segments, deck, size):
    text, slow, large, lines = game_text(segments, deck), 0, 0, []
    for hand in itertools.combinations(range(len(deck)), size):
        if len({site for card in hand for site in deck[card]}) > 16:
            names = [f"C{card}" for card in hand]
            printed, seconds = run(["hand", *names], text)
            large += seconds
            lines.append(f"{printed.decode().splitlines()[2].split()[1]:>10}  {', '.join(names)}")

    for report in REPORTS:
        rounds = 20 if report == ["losses"] else 3  # It prices hands again without each segment.
        printed, seconds = run([*report, f"--size={size}"], text, limit=rounds * (large + 1))
        if printed and report == ["hands"]:
            assert set(lines) <= set(printed.decode().splitlines()), f"{name}: a large hand differs"
        slow += note(name, report, printed, seconds, large)
    return slow


slow = 0
print(f"{'game':26}{'report':20}{'time':>9}{'plain':>9}")
maps = {"star": star(16), "wheel": wheel(16), "two hubs": two_hubs(16), "grid": grid(5)}
for name, segments in maps.items():
    for cards, size in (30, 3), (24, 6), (19, 10):
        deck = draw_deck(cards, 16, 3, 3)
        slow += against_plain_table(f"{name}, {size} of {cards}", segments, deck, size)

print(f"{'game':26}{'report':20}{'time':>9}{'large':>9}")
for size, each, cards in (3, 5, 30), (5, 3, 22):
    deck = [[63] + sites for sites in draw_deck(cards, 63, each, each)]
    slow += against_large_hands(f"one trailhead, {size} of {cards}", grid(8), deck, size)
for size, each, cards in (3, 5, 30), (4, 4, 24):
    # The last cards share no site, and have 17 in all.
    deck = draw_deck(cards - size, 47, 3, each - 1)
    deck += [list(range(47 + card * each, 47 + (card + 1) * each)) for card in range(size)]
    deck[-1] += range(47 + size * each, 64)
    slow += against_large_hands(f"a large hand, {size} of {cards}", grid(8), deck, size)
sys.exit(f"{slow} reports were too slow" if slow else 0)
