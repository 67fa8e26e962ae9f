#!/usr/bin/env python3
# Gives the built program, $PROGRAM, decks with a million hands or more, of which few are too large.
# Pricing the hands before those would take hours, so a late refusal runs into the time limit.
import os
import subprocess
import sys
import time

sys.dont_write_bytecode = True
import games

LIMIT = 60  # seconds, with room for a development build on a busy machine


def expect_refusal(name, places, deck, size, hand):
    """The map is a star, and its last place is cut off."""
    star = games.map_of(["Hub", *range(places)], [("Hub", p, 1) for p in range(places - 1)])
    games.write("game", star, games.deck_of(deck, rewards=[1] * len(deck)))

    names = ", ".join(f"C{card}" for card in hand)
    message = f"trailcards: a hand has 25 sites, and at most 24 can be priced: {names}\n"
    for command in "hands", "bargains", "losses", "rewards", "payouts":
        words = [os.environ["PROGRAM"], command, "game", "--size", str(size)]
        start = time.perf_counter()
        run = subprocess.run(words, capture_output=True, text=True, timeout=LIMIT)
        print(f"{name:24}{command:10}{time.perf_counter() - start:6.2f} s")
        assert (run.returncode, run.stdout, run.stderr) == (1, "", message), (name, command, run)


# Every card has the same sites, and each of the last few has one more of its own.
for cards, size in (1415, 2), (183, 3), (23, 11):
    shared = list(range(25 - size))
    deck = [shared] * (cards - size) + [shared + [site] for site in range(25 - size, 25)]
    expect_refusal(f"last {size} of {cards}", 26, deck, size, range(cards - size, cards))

# Only the hand that leaves out the first two cards can be connected.
deck = [[0, 25]] * 2 + [list(range(25))] * 1413
expect_refusal("last 1413 of 1415", 26, deck, 1413, range(2, 1415))

# Setting up a table for this map would take minutes.
deck = [[0, 1]] * 1413 + [list(range(13)), list(range(8000, 8012))]
expect_refusal("8,000 places", 8013, deck, 2, [1413, 1414])
