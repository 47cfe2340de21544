#!/usr/bin/env python3
"""Works out what the SVG of a knot with several plies shows on top, and compares it with the sheet.

It also measures the plies against the sizes that were asked for.
"""
import bisect
import math
import re

from collar import Svg, points, run

# Coordinates are rounded, and arcs are drawn as cubic curves, which are measured here in pieces.
# This is under a hundredth of the cord's thickness.
ROUNDING = 0.2


def curve(*controls, pieces=48):
    """Places along a cubic Bézier curve."""
    return [
        tuple(
            (1 - t) ** 3 * a + 3 * t * (1 - t) * ((1 - t) * b + t * c) + t**3 * d
            for a, b, c, d in zip(*controls)
        )
        for t in (piece / pieces for piece in range(pieces + 1))
    ]


def side_of(line, distance):
    """A line that runs that far below this one, which has to be level at its ends."""
    headings = [0, *(math.atan2(b[1] - a[1], b[0] - a[0]) for a, b in zip(line, line[2:])), 0]
    return [
        (x - distance * math.sin(heading), y + distance * math.cos(heading))
        for (x, y), heading in zip(line, headings)
    ]


def depth_below(line, x, y):
    """How far a place is below the piece of a line that has the same x, at right angles to it."""
    at = bisect.bisect(line, (x,), 1, len(line) - 1)
    (x0, y0), (x1, y1) = line[at - 1], line[at]
    return ((y - y0) * (x1 - x0) - (x - x0) * (y1 - y0)) / math.hypot(x1 - x0, y1 - y0)


def is_inside(corners, x, y):
    sides = zip(corners, corners[1:] + corners[:1])
    return sum(
        (y0 > y) != (y1 > y) and x < x0 + (x1 - x0) * (y - y0) / (y1 - y0)
        for (x0, y0), (x1, y1) in sides
    ) % 2 == 1


class Shape:
    """The cords of the passes that run one way."""

    def __init__(self, group):
        self.colours = [ply.get("stroke") for ply in group]
        self.plies = []
        for ply in group:
            outline = ply.find(".//{*}path")
            assert re.sub(r"[^A-Z]", "", outline.get("d")) == "MCLC"
            controls = points(outline.get("d"))
            assert controls[0][1] == controls[1][1] and controls[-1][1] == controls[-2][1]
            self.plies.append(curve(*controls[:4]) + curve(*controls[4:]))
        self.thickness = float(outline.get("stroke-width"))
        self.upper = side_of(self.plies[0], -self.thickness / 2)
        self.lower = side_of(self.plies[-1], self.thickness / 2)

    def cover(self, x, y):
        """How far a place is inside the strand. It's negative if it's outside."""
        if not 0 < x < self.upper[-1][0]:
            return -math.inf
        return min(depth_below(self.upper, x, y), -depth_below(self.lower, x, y))

    def middle(self, x):
        """The height of the strand's middle, where it's straight."""
        ends = [ply[len(ply) // 2 - 1 :][:2] for ply in self.plies]
        return sum(y0 + (x - x0) * (y1 - y0) / (x1 - x0) for (x0, y0), (x1, y1) in ends) / len(ends)

    def places(self):
        """Places all over the strand: near both sides of each ply, and along its middle."""
        for ply in self.plies:
            for share in (-0.45, 0, 0.45):
                line = side_of(ply, share * self.thickness)
                yield from line[1:-1:3]
                (x0, y0), (x1, y1) = line[len(line) // 2 - 1 :][:2]
                yield from ((x0 + (x1 - x0) * n / 53, y0 + (y1 - y0) * n / 53) for n in range(53))


class Picture(Svg):
    """A strand is a shape's name and the x at which it's placed."""

    def __init__(self, file):
        super().__init__(file)
        self.shapes = {name: Shape(self.by_id[f"{name}-whole"]) for name in ("down", "up")}

        # Each pass has its own colour, and has a strand for each turn that it's seen in.
        colours = []
        self.pass_of, self.coats = {}, {}
        for order, use in enumerate(self.by_id["cord"]):
            if use.get("stroke") not in colours:
                colours.append(use.get("stroke"))
            group, cells = self.by_id[use.get("href")[1:]], None
            if clip := group.get("clip-path"):
                cells = [points(cell) for cell in self.by_id[clip[5:-1]][0].get("d").split("Z")]
                group = self.by_id[group[0].get("href")[1:]]
            strand = (group.get("id").removesuffix("-whole"), float(use.get("x")))
            self.pass_of[strand] = colours.index(use.get("stroke"))
            self.coats.setdefault(strand, []).append((order, cells))

    def strands_at(self, x, y, margin=0):
        """The strands that cover a place, from the one that shows down to the lowest."""

        def last_coat(strand):
            return max(
                order
                for order, cells in self.coats[strand]
                if cells is None or any(is_inside(cell, x - strand[1], y) for cell in cells)
            )

        found = [(name, at) for name, at in self.coats if self.shapes[name].cover(x - at, y) > margin]
        return sorted(found, key=last_coat, reverse=True)

    def in_view(self, x):
        return self.handle.left + (x - self.handle.left) % self.handle.width


def check_proportions(picture, diameter, width, cord, plies, bights):
    down, up = picture.shapes["down"], picture.shapes["up"]
    scale = down.thickness / cord
    shortfall = math.pi * (diameter + cord) * scale - picture.handle.width
    assert -ROUNDING <= shortfall <= 0.002 * scale + ROUNDING

    for shape, next_shape in (down, up), (up, down):
        # Only ply 1 has a colour of its own, which is the caption's red.
        assert shape.colours == ["#d9412b"] + [None] * (plies - 1)

        top, bottom = min(y for _, y in shape.upper), max(y for _, y in shape.lower)
        assert abs(bottom - top - width * scale) <= ROUNDING
        assert picture.handle.top <= top and bottom <= picture.handle.top + picture.handle.height

        # Each ply touches the one above all the way, and goes on as the same ply in the next pass.
        for above, below in zip(shape.plies, shape.plies[1:]):
            for a, b in zip(above, below):
                assert a[1] < b[1] and abs(math.dist(a, b) - shape.thickness) <= ROUNDING
                assert min(math.dist(a, other) for other in below) >= shape.thickness - ROUNDING
        assert [ply[-1][1] for ply in shape.plies] == [ply[0][1] for ply in next_shape.plies]

        sine = math.sin(math.atan(abs(shape.middle(1) - shape.middle(0))))
        assert picture.handle.width / bights * sine >= (plies + 1) * shape.thickness - ROUNDING


def check_weave(picture, passes, leads):
    """The middle of each crossing shows what the sheet says, and the labels are in their places."""
    handle = picture.handle
    step = handle.width / len(passes)
    for index, (start_pin, _, moves) in enumerate(passes):
        name, start = next(strand for strand, at in picture.pass_of.items() if at == index)
        drawn = []
        for along in (n * step for n in range(1, leads)):
            met = picture.strands_at(picture.in_view(start + along), picture.shapes[name].middle(along))
            over, under = (picture.pass_of[strand] for strand in met)
            assert index in (over, under)
            if min(over, under) < index:
                drawn.append("over" if over == index else "under")
        assert drawn == moves, start_pin

        x, y = picture.label("pins", start_pin)
        assert abs(x - picture.in_view(start)) <= ROUNDING, start_pin
        assert y < handle.top if name == "down" else y > handle.top + handle.height, start_pin
        numbered = picture.strands_at(*picture.label("numbers", str(index + 1)))[0]
        assert picture.pass_of[numbered] == index, start_pin


def check_plies_go_together(picture, plies):
    """Wherever two strands overlap, the same one shows, out to the tips of their bights."""
    handle = picture.handle
    seen = set()
    for name, start in picture.coats:
        for x, y in picture.shapes[name].places():
            if handle.left < start + x < handle.left + handle.width:
                met = picture.strands_at(start + x, y, -ROUNDING)
                assert (name, start) in met
                if met != picture.strands_at(start + x, y, ROUNDING):
                    continue  # It's too near a strand's edge to tell.

                # With four or five plies, a shallow bight can lap the crossing inside it.
                assert len(met) <= (2 if plies < 4 else 3)
                if len(met) == 2:
                    seen.add(tuple(met))
                    assert tuple(reversed(met)) not in seen, (start + x, y)
    assert seen


def check(diameter, width, cord, plies, counts=""):
    options = f"-d {diameter} -w {width} -c {cord} --plies {plies} {counts}"
    sheet, picture = run(options, Picture)
    leads, bights, passes = sheet.leads, sheet.bights, sheet.passes
    assert set(sheet.headings) <= picture.texts

    # There's a name for each pin but no pin, and one number for each pass.
    assert len(picture.by_id["pins"]) == len(passes) == 2 * bights
    assert len(picture.by_id["numbers"].findall("{*}text")) == len(passes)

    check_proportions(picture, diameter, width, cord, plies, bights)
    check_weave(picture, passes, leads)
    check_plies_go_together(picture, plies)


for plies in range(2, 6):
    check(32, 40, 3, plies)
    check(40, 60, 2, plies, "--leads 4 --bights 3")
    check(0.032, 0.06, 0.004, plies)
    check(100000, 100000, 8000, plies)

    # The most crowded knots, from the shallowest to the steepest.
    for leads, bights in (3, 2), (4, 3), (7, 2):
        for slant in map(math.radians, (3, 20, 45, 65, 75, 87)):
            gap = 4 * (plies + 1)
            diameter = bights * gap / math.sin(slant) / math.pi - 4
            width = (leads - 1) * gap / 2 / math.cos(slant) + 4 * plies
            counts = f"--leads {leads} --bights {bights}"
            check(round(diameter + 0.002, 3), round(width + 0.001, 3), 4, plies, counts)
