#!/usr/bin/env python3
"""Checks that every picture's caption sends the sailor to the sheet, and has room on the page."""
from collar import attributes, run

WARNING = "Not a template: set the pins by the sheet's distances."

# The viewer picks the font, so these allow for a large one, such as DejaVu Sans. They're in ems.
ASCENT, DESCENT, AVERAGE_ADVANCE = 1.0, 0.3, 0.56


def check(options):
    _, picture = run(options)
    root = picture.root
    size = float(root.get("font-size"))
    left, top, width, height = page = [float(word) for word in root.get("viewBox").split()]
    assert attributes(root.find("{*}rect"), "x", "y", "width", "height") == page

    # The words are painted last, with the title above the band and the caption below it.
    words = root[-1]
    middle = float(words.get("transform").removeprefix("translate(").removesuffix(")"))
    caption = [line for line in words if float(line.get("y")) > 0]
    assert caption[-1].text == WARNING, caption[-1].text

    # Each line is below all that comes before it.
    pin_names = picture.by_id["pins"].findall("{*}text")
    lowest = max(
        picture.handle.top + picture.handle.height,
        *(float(name.get("y")) + DESCENT * size for name in pin_names),
    )
    for line in caption:
        assert float(line.get("y")) - ASCENT * size >= lowest, line.text
        lowest = float(line.get("y")) + DESCENT * size
        reach = len(line.text) * AVERAGE_ADVANCE * size / 2
        assert left <= middle - reach and middle + reach <= left + width, line.text
    assert lowest <= top + height


# Ordinary, steep, shallow and narrower than its caption, and then the ends of the ranges.
for sizes in (
    "-d 32 -w 40 -c 3",
    "-d 25 -w 200 -c 3 --leads 3",
    "-d 450 -w 40 -c 3",
    "-d 12 -w 200 -c 4",
    "-d 0.032 -w 0.06 -c 0.004",
    "-d 100000 -w 100000 -c 8000",
    "-d 100000 -w 100000 -c 0.001 --leads 3 --bights 2",
):
    for plies in range(1, 6):
        check(f"{sizes} --plies {plies}")
check("-d 2 -w 40 -c 4")
