"""Runs the program for the other scripts, and reads its sheet and its picture."""
import os
import re
import subprocess
from collections import namedtuple
from xml.etree import ElementTree

Box = namedtuple("Box", "left top width height")


def attributes(node, *names):
    return [float(node.get(name)) for name in names]


def points(path):
    numbers = [float(word) for word in re.findall(r"-?[\d.]+", path)]
    return list(zip(numbers[::2], numbers[1::2]))


def spelled_out(moves):
    """Reads "over 1, under 2" as ["over", "under", "under"]."""
    runs = re.findall(r"(over|under) (\d+)", moves)
    return [side for side, count in runs for _ in range(int(count))]


class Sheet:
    def __init__(self, text):
        self.headings = text.splitlines()[:2]
        self.leads, self.bights = map(int, re.search(r"(\d+) leads, (\d+) bights", text).groups())
        lines = re.findall(r"^Pass +\d+ +(\w+) +to (\w+) +(.*)", text, re.MULTILINE)
        self.passes = [(start_pin, end_pin, spelled_out(moves)) for start_pin, end_pin, moves in lines]


class Svg:
    def __init__(self, file):
        self.root = ElementTree.parse(file).getroot()
        self.by_id = {node.get("id"): node for node in self.root.iter()}
        self.texts = {node.text for node in self.root.findall(".//{*}text")}
        self.handle = Box(*attributes(self.by_id["handle"], "x", "y", "width", "height"))

    def label(self, group, text):
        [node] = [node for node in self.by_id[group] if node.text == text]
        return attributes(node, "x", "y")


def run(options, read_picture=Svg):
    """Returns the sheet and the picture."""
    print(options, flush=True)  # If a check fails, the last line says for which knot.
    command = [os.environ["PROGRAM"], *options.split(), "--svg", "knot.svg"]
    sheet = Sheet(subprocess.check_output(command, text=True))
    return sheet, read_picture("knot.svg")
