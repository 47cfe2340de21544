#!/usr/bin/env python3
"""Works out the tying instructions from the SVG's coordinates, and compares them with the sheet."""
import math
import os
import re
import subprocess
from xml.etree import ElementTree


def points(path):
    numbers = [float(word) for word in re.findall(r"-?[\d.]+", path)]
    return list(zip(numbers[::2], numbers[1::2]))


class Picture:
    def __init__(self, file):
        self.by_id = {node.get("id"): node for node in ElementTree.parse(file).iter()}
        self.left = float(self.by_id["handle"].get("x"))
        self.width = float(self.by_id["handle"].get("width"))

        # The overs have to be painted last, exactly on top of their passes.
        placed = [(use.get("href")[1:], use.get("x"), use.get("stroke")) for use in self.by_id["cord"]]
        wholes, overs = placed[: len(placed) // 2], placed[len(placed) // 2 :]
        assert overs == [(name.replace("whole", "overs"), x, colour) for name, x, colour in wholes]

        # Each pass has its own colour, and is placed once for each turn that it's seen in.
        starts = {}
        for name, x, colour in wholes:
            starts.setdefault((name.removesuffix("-whole"), colour), []).append(float(x))
        self.passes = [(shape, xs) for (shape, _), xs in starts.items()]

    def is_same_place(self, a, b):
        return math.hypot(math.remainder(a[0] - b[0], self.width), a[1] - b[1]) < 0.5

    def line(self, index):
        shape, xs = self.passes[index]
        return [(x + xs[0], y) for x, y in points(self.by_id[f"{shape}-whole"][0].get("d"))]

    def crossings(self, index, leads):
        """They're evenly spaced along the straight part of the pass."""
        (x0, y0), (x1, y1) = self.line(index)[2:4]
        shares = [n / (leads - 2) for n in range(leads - 1)]
        return [(x0 + (x1 - x0) * share, y0 + (y1 - y0) * share) for share in shares]

    def is_on_top(self, index, place):
        shape, xs = self.passes[index]
        corners = points(self.by_id[f"{shape}-cells"][0].get("d"))
        centres = [(top[0] + xs[0], left[1]) for left, top in zip(corners[::4], corners[1::4])]
        return any(self.is_same_place(centre, place) for centre in centres)

    def label(self, group, text):
        [node] = [node for node in self.by_id[group] if node.text == text]
        return float(node.get("x")), float(node.get("y"))

    def shows_all_of(self, index):
        line, xs = self.line(index), self.passes[index][1]
        return (
            all(abs(a - b - self.width) < 0.5 for a, b in zip(xs, xs[1:]))
            and xs[0] >= self.left
            and xs[-1] + line[-1][0] - line[0][0] <= self.left + self.width
        )


def check(options):
    command = [os.environ["PROGRAM"], *options.split(), "--svg", "knot.svg"]
    sheet = subprocess.check_output(command, text=True)
    leads = int(re.search(r"(\d+) leads", sheet)[1])
    passes = re.findall(r"^Pass +\d+ +(\w+) +to (\w+) +(.*)", sheet, re.MULTILINE)
    picture = Picture("knot.svg")
    assert len(picture.passes) == len(passes) > 0

    laid = []
    for index, (start_pin, end_pin, moves) in enumerate(passes):
        where = f"{options}: {start_pin} to {end_pin}"
        assert picture.shows_all_of(index), where
        assert picture.is_same_place(picture.line(index - 1)[-1], picture.line(index)[0]), where

        start = picture.line(index)[0]
        pin_x, pin_y = picture.label("pins", start_pin)
        assert picture.is_same_place((pin_x, start[1]), start), where
        assert (pin_y < 0) == (start[1] == 0) == start_pin.startswith("T"), where
        assert picture.is_on_top(index, picture.label("numbers", str(index + 1))), where

        drawn = []
        for place in picture.crossings(index, leads):
            for earlier, earlier_place in laid:
                if picture.is_same_place(place, earlier_place):
                    assert picture.is_on_top(index, place) != picture.is_on_top(earlier, place), where
                    drawn.append("over" if picture.is_on_top(index, place) else "under")
            laid.append((index, place))

        runs = re.findall(r"(over|under) (\d+)", moves)
        assert drawn == [side for side, count in runs for _ in range(int(count))], where


check("-d 32 -w 40 -c 4")
check("-d 12 -w 60 -c 4 --bights 2")
for leads in range(3, 9):
    for bights in range(2, 9):
        if math.gcd(leads, bights) == 1:
            check(f"-d 32 -w 40 -c 4 --leads {leads} --bights {bights}")
