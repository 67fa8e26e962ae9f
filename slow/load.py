#!/usr/bin/env python3
# Times a designer's full check of her deck: hands, bargains and losses on each of three games.
#
#     slow/load.py PROGRAM [OTHER]
#
# With a second program, such as an older build, it also checks that both print the same.
import math
import os
import random
import subprocess
import sys
import tempfile
import time

sys.dont_write_bytecode = True
sys.path.append(os.path.join(os.path.dirname(os.path.abspath(__file__)), "../test"))
import games

# Each is the number of places, the number of cards, the most sites on a card and the hand's size.
GAMES = [(60, 50, 4, 3), (100, 60, 3, 3), (60, 40, 3, 4)]
rng = random.Random(int(os.environ.get("SEED", 1)))


def draw_links(places):
    """Joins each place to its three or four nearest neighbors, on a map that's in one piece."""
    while True:
        points = [(rng.random(), rng.random()) for _ in range(places)]
        links = set()
        for a, point in enumerate(points):
            nearest = sorted(range(places), key=lambda b: math.dist(point, points[b]))
            links |= {(min(a, b), max(a, b)) for b in nearest[1 : rng.randint(4, 5)]}
        reached = {0}
        for _ in range(places):
            reached |= {end for link in links if reached & set(link) for end in link}
        if len(reached) == places:
            return sorted(links)


def write_game(path, places, cards, most_sites):
    segments = [(a, b, rng.randint(1, 6)) for a, b in draw_links(places)]
    deck = [rng.sample(range(places), rng.randint(2, most_sites)) for _ in range(cards)]
    games.write(path, games.map_of(range(places), segments), games.deck_of(deck))


def best_run(words):
    """Returns the output, and the best time of as many runs as start within a second."""
    times = []
    while sum(times) < 1:
        with tempfile.TemporaryFile() as output:
            start = time.perf_counter()
            subprocess.run(words, check=True, stdout=output)
            times.append(time.perf_counter() - start)
            output.seek(0)
            printed = output.read()
    return printed, min(times)


programs = sys.argv[1:] or [os.environ["PROGRAM"]]
totals = [0] * len(programs)
with tempfile.TemporaryDirectory() as folder:
    for places, cards, most_sites, size in GAMES:
        path = os.path.join(folder, "game")
        write_game(path, places, cards, most_sites)
        for command in ("hands", "bargains", "losses"):
            runs = [best_run([program, command, path, "--size", str(size)]) for program in programs]
            assert all(printed == runs[0][0] for printed, _ in runs), "the outputs differ"
            totals = [total + seconds for total, (_, seconds) in zip(totals, runs)]
            times = "".join(f"{seconds * 1000:10.1f} ms" for _, seconds in runs)
            print(f"{places:4} places, {cards} cards, {command:8}{times}", flush=True)
print(f"{'in all':31}" + "".join(f"{seconds * 1000:10.1f} ms" for seconds in totals))
