# Games for the scripts that look for sudden long waits. A game is a map's lines and a list of cards.
import itertools


def grid(width, cost):
    places = range(width * width)
    steps = [(p, p + 1) for p in places if (p + 1) % width] + [(p - width, p) for p in places[width:]]
    lines = ["places: " + ", ".join(f"P{p}" for p in places)]
    return lines + [f"segment S{i}: P{a}, P{b}, {cost(i)}" for i, (a, b) in enumerate(steps)]


def text(map_lines, deck):
    """A card is its name, its sites and its reward."""
    cards = [
        f"card {name}: {', '.join(f'P{p}' for p in sites)}\nreward {name}: {reward}"
        for name, sites, reward in deck
    ]
    return "\n".join(map_lines + cards) + "\n"


# The cards on this map name only a few of its places, which are the campsites.
CAMP_MAP = grid(12, lambda i: 1 + i * i % 7)


def campsites(count):
    return [c * 31 % 144 for c in range(count)]


def camp_cards(camps, count):
    pairs = list(itertools.combinations(campsites(camps), 2))
    return [(f"C{c}", pairs[c * 37 % len(pairs)], 12) for c in range(count)]


def camp_tours(camps, count=5):
    return [(f"T{t}", campsites(camps)[3 * t : 3 * t + 4 + t // 4], 12) for t in range(count)]


SQUARE_MAP = grid(8, lambda i: 1 + i % 6)


def square_cards(count):
    def sites(c):
        return sorted({c % 64, (c * 11 + 29) % 64} | ({(c * 23 + 7) % 64} if c % 2 else set()))

    return [(f"C{c}", sites(c), 12) for c in range(count)]


# Their sizes add up to 25, but they have only 8 different sites.
OVERLAPPING_TOURS = [
    (f"T{t}", [0, *[3, 18, 33, 48, 6, 21, 36, 3][t : t + 4]], 20) for t in range(5)
]
