# Writes the game files for the scripts in test/ and slow/, and has the games that several of them use.
# A game is a map's lines and a deck. A card is its name, its sites and its reward, which may be None.
import itertools


def names(places):
    """A place is a number, or else a name of its own."""
    return ", ".join(place if isinstance(place, str) else f"P{place}" for place in places)


def map_of(places, segments):
    """A segment is its two places and its cost."""
    lines = [f"segment S{i}: {names([a, b])}, {cost}" for i, (a, b, cost) in enumerate(segments)]
    return [f"places: {names(places)}"] + lines


def grid_links(width, height):
    places = range(width * height)
    return [(p, p + 1) for p in places if (p + 1) % width] + [(p - width, p) for p in places[width:]]


def grid(width, cost):
    """`cost` is called with each segment's number in turn."""
    segments = [(a, b, cost(i)) for i, (a, b) in enumerate(grid_links(width, width))]
    return map_of(range(width * width), segments)


def deck_of(site_lists, rewards=None):
    """The cards are named C0, C1 and so on."""
    return [(f"C{i}", sites, rewards[i] if rewards else None) for i, sites in enumerate(site_lists)]


def text(map_lines, deck):
    lines = list(map_lines)
    for name, sites, reward in deck:
        lines.append(f"card {name}: {names(sites)}")
        if reward is not None:
            lines.append(f"reward {name}: {reward}")
    return "\n".join(lines) + "\n"


def write(path, map_lines, deck):
    with open(path, "w") as game:
        game.write(text(map_lines, deck))


# The cards on this map name only a few of its places, which are the campsites.
CAMP_MAP = grid(12, lambda i: 1 + i * i % 7)


def campsites(count):
    return [c * 31 % 144 for c in range(count)]


def camp_cards(camps, count):
    pairs = list(itertools.combinations(campsites(camps), 2))
    return [(f"C{c}", pairs[c * 37 % len(pairs)], 12) for c in range(count)]


def camp_tours(camps, count=5):
    return [(f"T{t}", campsites(camps)[3 * t : 3 * t + 4 + t // 4], 12) for t in range(count)]


SQUARE_MAP = grid(8, lambda i: 1 + i % 6)


def square_cards(count):
    def sites(c):
        return sorted({c % 64, (c * 11 + 29) % 64} | ({(c * 23 + 7) % 64} if c % 2 else set()))

    return [(f"C{c}", sites(c), 12) for c in range(count)]


# Their sizes add up to 25, but they have only 8 different sites.
OVERLAPPING_TOURS = [
    (f"T{t}", [0, *[3, 18, 33, 48, 6, 21, 36, 3][t : t + 4]], 20) for t in range(5)
]
