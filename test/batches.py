#!/usr/bin/env python3
# Runs `losses --top 1` of the built program, $PROGRAM, on a ring with 2,108,184 hands, which is just
# too many for one batch. The worst loss of the second batch isn't the worst in all.
import os
import subprocess
import sys

sys.dont_write_bytecode = True
import games

COSTS = [1, 1, 1, 3, 2, 6, 6, 3, 3, 5, 2, 5, 1, 5, 6, 2]

# Each card is two places, in hex.
CARDS = """
da cf b8 e8 8e 1d 05 ef ae c6 58 53 70 5f 52 b8 5e ec db bc b5 e2 cb ea 7f 8e
f8 ba ef e5 e7 75 5e 8c f4 9c d4 67 be 2c ab 0e 6b 30 14 7a 3c 4d 83 6e 16 10
b5 53 01 31 0f 05 82 5b 58 06 1c 72 10 b9 34 a7 04 e8 1e 8c cd 47 71 ad 30 ec
48 c7 a2 a4 89 da 0b 4a 14 12 52 37 78 13 7b e1 81 79 b4 d4 02 16 d2 38 23 31
02 71 60 e7 98 c3 6b d6 09 1e de 5e 3a f5 08 39 b4 b4 0d d1 34 6d 0c e0 da f7
6e 20 90 b4 23 f3 39 b6 e2 b6 34 31 29 af c3 30 fc 1b f4 b7 4c b4 f8 fb de fd
96 72 f9 8f db 29 31 b2 4c de 2c 2e 12 96 7b a7 58 91 48 d1 a8 7b 82 57 76 bc
47 eb 0c ce 56 17 86 8b db f5 ab 2c 78 6f ce 05 e8 ea 5d 30 c3 ce 6e 36 64 67
40 d7 8f 57 6c 25 0e f8 2c fe a7 8e e0 29 b2 c4 40 57 c7 92 04 e0 b0 c9 e3 97
""".split()

ring = games.map_of(range(16), [(i, (i + 1) % 16, cost) for i, cost in enumerate(COSTS)])
games.write("game", ring, games.deck_of([[int(digit, 16) for digit in card] for card in CARDS]))

words = [os.environ["PROGRAM"], "losses", "game", "--top", "1"]
printed = subprocess.run(words, check=True, capture_output=True, text=True).stdout
assert printed.splitlines() == [
    "impossible   dearer  total extra  worst extra  segment",
    "         0  1611371     25856470           49  S1",
], printed
