#!/usr/bin/env python3
# Checks what the built program, $PROGRAM, prints for games that are near a change in the way that
# hands are priced. slow/jumps.py times them with larger hands.
import os
import subprocess
import sys

sys.dont_write_bytecode = True
import games

LIMIT = 90  # seconds, with room for a development build on a busy machine


def expect_report(map_lines, deck, command, options, lines, stderr=""):
    games.write("game", map_lines, deck)
    words = [os.environ["PROGRAM"], command, "game", *options.split()]
    run = subprocess.run(words, capture_output=True, text=True, timeout=LIMIT)
    assert (run.returncode, run.stdout.splitlines(), run.stderr) == (0, lines, stderr), run


expect_report(games.CAMP_MAP, games.camp_cards(18, 54), "payouts", "--size 4 --top 3", [
    "hands: 54862 overpaid, 8210 even, 253179 underpaid, 0 impossible",
    "",
    "profit  reward  cost  cards",
    "    29      48    19  C15, C19, C33, C45",
    "    28      48    20  C1, C7, C11, C15",
    "    28      48    20  C1, C7, C11, C19",
    "   -42      48    90  C0, C12, C23, C24",
    "   -42      48    90  C5, C21, C24, C27",
    "   -42      48    90  C9, C21, C23, C24",
])

expect_report(games.CAMP_MAP, games.camp_tours(20) + games.camp_cards(20, 55), "payouts", "--size 4 --top 3", [
    "hands: 50318 overpaid, 8660 even, 428657 underpaid, 0 impossible",
    "",
    "profit  reward  cost  cards",
    "    31      48    17  C6, C11, C45, C49",
    "    30      48    18  C44, C48, C49, C53",
    "    29      48    19  C5, C19, C24, C48",
    "   -46      48    94  T0, T2, T4, C18",
    "   -46      48    94  T1, T2, T4, C41",
    "   -46      48    94  T2, T4, C0, C18",
])

expect_report(games.SQUARE_MAP, games.square_cards(35) + games.OVERLAPPING_TOURS, "bargains", "--size 5 --top 5", [
    "saving  cost  apart  cards",
    "   139    51    190  C1, C25, T1, T2, T3",
    "   139    51    190  C25, T0, T1, T2, T3",
    "   137    49    186  T0, T1, T2, T3, T4",
    "   137    51    188  C25, T1, T2, T3, T4",
    "   136    52    188  C1, T0, T1, T2, T3",
])

metres = games.grid(8, lambda i: 250 * (1 + i % 6))
warning = "trailcards: costs this large can make pricing very slow; try coarser units, so that the numbers are smaller\n"
expect_report(metres, [(*card[:2], 3000) for card in games.square_cards(40)], "bargains", "--top 3", [
    "saving   cost  apart  cards",
    " 13250   9500  22750  C8, C32, C33",
    " 12500  11750  24250  C8, C33, C39",
    " 12250   9750  22000  C8, C24, C33",
], warning)
