# Games for the scripts that look for sudden long waits. A game is a map's lines and a list of cards.
import itertools


def grid(width, cost):
    places = range(width * width)
    steps = [(p, p + 1) for p in places if (p + 1) % width] + [(p - width, p) for p in places[width:]]
    lines = ["places: " + ", ".join(f"P{p}" for p in places)]
    return lines + [f"segment S{i}: P{a}, P{b}, {cost(i)}" for i, (a, b) in enumerate(steps)]


def text(map_lines, deck):
    """A card is its name, its sites and its reward."""
    cards = [
        f"card {name}: {', '.join(f'P{p}' for p in sites)}\nreward {name}: {reward}"
        for name, sites, reward in deck
    ]
    return "\n".join(map_lines + cards) + "\n"


# The cards on this map name only a few of its places, which are the campsites.
CAMP_MAP = grid(12, lambda i: 1 + i * i % 7)


def campsites(count):
    return [c * 31 % 144 for c in range(count)]


def camp_cards(camps, count):
    pairs = list(itertools.combinations(campsites(camps), 2))
    return [(f"C{c}", pairs[c * 37 % len(pairs)], 12) for c in range(count)]


def camp_tours(camps, count=5):
    return [(f"T{t}", campsites(camps)[3 * t : 3 * t + 4 + t // 4], 12) for t in range(count)]
