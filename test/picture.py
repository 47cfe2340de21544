#!/usr/bin/env python3
"""Works out the tying instructions from the SVG's coordinates, and compares them with the sheet.

It also measures the drawing against the sizes that were asked for.
"""
import math

from collar import Svg, attributes, points, run

# Coordinates have two decimal places, and a measurement may combine a few of them.
ROUNDING = 0.025


def is_close(a, b):
    return abs(a - b) <= ROUNDING


def curve(start, control, end, pieces=200):
    """Places along a quadratic Bézier curve."""
    return [
        [(1 - t) ** 2 * a + 2 * t * (1 - t) * b + t**2 * c for a, b, c in zip(start, control, end)]
        for t in (piece / pieces for piece in range(pieces + 1))
    ]


def distance_to_piece(place, start, end):
    dx, dy = end[0] - start[0], end[1] - start[1]
    share = ((place[0] - start[0]) * dx + (place[1] - start[1]) * dy) / (dx**2 + dy**2)
    share = min(max(share, 0), 1)
    return math.dist(place, (start[0] + share * dx, start[1] + share * dy))


class Picture(Svg):
    def __init__(self, file):
        super().__init__(file)

        # The overs have to be painted last, exactly on top of their passes.
        placed = [(use.get("href")[1:], use.get("x"), use.get("stroke")) for use in self.by_id["cord"]]
        wholes, overs = placed[: len(placed) // 2], placed[len(placed) // 2 :]
        assert overs == [(name.replace("whole", "overs"), x, colour) for name, x, colour in wholes]

        # Each pass has its own colour, and is placed once for each turn that it's seen in.
        starts = {}
        for name, x, colour in wholes:
            starts.setdefault((name.removesuffix("-whole"), colour), []).append(float(x))
        self.passes = [(shape, xs) for (shape, _), xs in starts.items()]

        # The middle of the cord at each edge of the band.
        self.top, self.bottom = self.line(0)[0][1], self.line(0)[-1][1]
        self.thickness = float(self.by_id["down-whole"][0].get("stroke-width"))

    def is_same_place(self, a, b):
        return math.hypot(math.remainder(a[0] - b[0], self.handle.width), a[1] - b[1]) < 0.5

    def line(self, index):
        shape, xs = self.passes[index]
        return [(x + xs[0], y) for x, y in points(self.by_id[f"{shape}-whole"][0].get("d"))]

    def crossings(self, index, leads):
        """They're evenly spaced along the straight part of the pass."""
        (x0, y0), (x1, y1) = self.line(index)[2:4]
        shares = [n / (leads - 2) for n in range(leads - 1)]
        return [(x0 + (x1 - x0) * share, y0 + (y1 - y0) * share) for share in shares]

    def is_on_top(self, index, place):
        shape, xs = self.passes[index]
        corners = points(self.by_id[f"{shape}-cells"][0].get("d"))
        centres = [(top[0] + xs[0], left[1]) for left, top in zip(corners[::4], corners[1::4])]
        return any(self.is_same_place(centre, place) for centre in centres)

    def gap_to_cord(self, pin):
        """From a pin's edge to the nearest cord. It's negative if they overlap."""
        x, y, radius = attributes(pin, "cx", "cy", "r")
        nearest = math.inf
        for index, (_, xs) in enumerate(self.passes):
            line = self.line(index)
            places = curve(*line[:3]) + curve(*line[3:])
            for placed_x in xs:
                for piece in zip(places, places[1:]):
                    nearest = min(nearest, distance_to_piece((x + xs[0] - placed_x, y), *piece))
        return nearest - self.thickness / 2 - radius

    def shows_all_of(self, index):
        line, xs = self.line(index), self.passes[index][1]
        return (
            all(abs(a - b - self.handle.width) < 0.5 for a, b in zip(xs, xs[1:]))
            and xs[0] >= self.handle.left
            and xs[-1] + line[-1][0] - line[0][0] <= self.handle.left + self.handle.width
        )


def check_proportions(picture, diameter, width, cord, bights):
    scale = picture.thickness / cord
    assert is_close(picture.bottom - picture.top + picture.thickness, width * scale)

    # The way round the handle is rounded down, by less than 0.002 mm.
    shortfall = math.pi * (diameter + cord) * scale - picture.handle.width
    assert -ROUNDING <= shortfall <= 0.002 * scale + ROUNDING

    for index in (0, 1):
        start, leaving, first, last, arriving, end = picture.line(index)

        # A pass is level at its pins, so it doesn't bulge out of the band.
        assert leaving[1] == start[1] and arriving[1] == end[1]
        assert start[0] < leaving[0] < first[0] < last[0] < arriving[0] < end[0]

        # The strands aren't too tight as they're drawn.
        sine = abs(last[1] - first[1]) / math.dist(first, last)
        assert picture.handle.width / bights * sine >= math.sqrt(3) * picture.thickness - ROUNDING


def check_nothing_is_cut_off(picture):
    assert picture.by_id["cord"].get("clip-path") == "url(#band)"
    assert picture.by_id["band"][0].get("href") == "#handle"
    left, top, width, height = picture.handle
    assert top <= picture.top - picture.thickness / 2
    assert top + height >= picture.bottom + picture.thickness / 2

    (page_left, page_top), (page_width, page_height) = points(picture.root.get("viewBox"))
    names = [attributes(node, "x", "y") for node in picture.by_id["pins"][1::2]]
    for x, y in [(left, top), (left + width, top + height), *names]:
        assert page_left < x < page_left + page_width and page_top < y < page_top + page_height

    for node in [*picture.by_id["pins"][1::2], *picture.by_id["numbers"][1::2]]:
        assert left < float(node.get("x")) < left + width, node.text


def check_pins(picture, bights):
    """Each pin touches the inside of its bight, and its name is straight outside."""
    nodes = picture.by_id["pins"]
    assert len(nodes) == 4 * bights

    # The bights are all alike, so one pin on each edge is measured against the whole cord.
    for pin in nodes[0], nodes[2]:
        assert is_close(gap := picture.gap_to_cord(pin), 0), gap

    # It rests against its own bight, and not in a hole further in.
    inset = float(nodes[0].get("cy")) - picture.top
    below_tip = picture.thickness / 2 + float(nodes[0].get("r"))
    first_crossing = picture.line(0)[2]
    assert is_close(inset, below_tip) or below_tip < inset < first_crossing[1] - picture.top

    for pin, name in zip(nodes[::2], nodes[1::2]):
        edge, inward = (picture.top, 1) if name.text.startswith("T") else (picture.bottom, -1)
        x, y, radius = attributes(pin, "cx", "cy", "r")
        name_x, name_y = attributes(name, "x", "y")
        assert radius > 0 and x == name_x, name.text
        assert is_close((y - edge) * inward, inset), name.text
        assert (name_y - edge) * inward < -picture.thickness / 2, name.text


def check_overs_show(picture, index, leads):
    """`is_on_top` only finds a cell's middle. This checks that the cell puts the pass on top."""
    shape = picture.passes[index][0]
    whole, overs = picture.by_id[f"{shape}-whole"], picture.by_id[f"{shape}-overs"]
    assert overs.get("clip-path") == f"url(#{shape}-cells)"
    assert overs[0].get("href") == f"#{shape}-whole"
    assert max(float(path.get("stroke-width")) for path in whole) == picture.thickness

    # A cell reaches the middle of each hole beside its crossing, so it holds the whole overlap.
    crossings = picture.crossings(index, leads)
    dx, dy = crossings[1][0] - crossings[0][0], abs(crossings[1][1] - crossings[0][1])
    corners = points(picture.by_id[f"{shape}-cells"][0].get("d"))
    for at in range(0, len(corners), 4):
        x, y = corners[at + 1][0], corners[at][1]
        holes = [(x - dx, y), (x, y - dy), (x + dx, y), (x, y + dy)]
        assert all(math.dist(*pair) <= ROUNDING for pair in zip(corners[at:], holes))

    # The cord is darker wherever it's underneath than anywhere that it's on top.
    assert whole[-1].get("stroke") == f"url(#{shape}-shade)"
    darkness = {True: [], False: []}
    for place, stop in zip(crossings, picture.by_id[f"{shape}-shade"][1:]):
        darkness[picture.is_on_top(index, place)].append(float(stop.get("stop-opacity")))
    assert max(darkness[True]) < min(darkness[False])


def check(diameter, width, cord, counts=""):
    options = f"-d {diameter} -w {width} -c {cord} {counts}"
    sheet, picture = run(options, Picture)
    leads, bights, passes = sheet.leads, sheet.bights, sheet.passes
    assert len(picture.passes) == len(passes) > 0
    assert set(sheet.headings) <= picture.texts

    check_proportions(picture, diameter, width, cord, bights)
    check_nothing_is_cut_off(picture)
    check_pins(picture, bights)
    for index in (0, 1):
        check_overs_show(picture, index, leads)

    laid = []
    for index, (start_pin, end_pin, moves) in enumerate(passes):
        where = f"{options}: {start_pin} to {end_pin}"
        assert picture.shows_all_of(index), where
        assert picture.is_same_place(picture.line(index - 1)[-1], picture.line(index)[0]), where

        start = picture.line(index)[0]
        pin_x, pin_y = picture.label("pins", start_pin)
        assert picture.is_same_place((pin_x, start[1]), start), where
        assert (pin_y < 0) == (start[1] == 0) == start_pin.startswith("T"), where
        assert picture.is_on_top(index, picture.label("numbers", str(index + 1))), where

        drawn = []
        for place in picture.crossings(index, leads):
            for earlier, earlier_place in laid:
                if picture.is_same_place(place, earlier_place):
                    assert picture.is_on_top(index, place) != picture.is_on_top(earlier, place), where
                    drawn.append("over" if picture.is_on_top(index, place) else "under")
            laid.append((index, place))

        assert drawn == moves, where


check(32, 40, 4)
check(32, 40, 4, "--leads 3")
check(12, 60, 4, "--bights 2")
check(3, 9.5, 0.4)
check(450, 30, 8)
check(0.032, 0.04, 0.004)
check(100000, 100000, 9000)
for leads in range(3, 9):
    for bights in range(2, 9):
        if math.gcd(leads, bights) == 1:
            check(32, 40, 4, f"--leads {leads} --bights {bights}")

# The most crowded knots, from the steepest to the shallowest.
for size in (12, 15, 20, 30, 60, 200, 600):
    for count in (3, 4, 7):
        check(20, size * count // 3, 4, f"--leads {count}")
        check(size, 40, 4, f"--bights {count - 1}")
