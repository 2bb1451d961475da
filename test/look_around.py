#!/usr/bin/env -S python3 -B
"""At any zoom and with any tool, looking around changes nothing, and a tap works on one tile."""
import math
import random

from chromium import phone

every_tile = [[cell, "green"] for cell in range(472)]

# Each tool gets an oak on which it would change any tile.
tools = [
    ("Widest, for green", [], []),
    ("Chalk first", [], []),
    ("Rub out", [], every_tile),
    ("Press in acorns", every_tile, []),
]

choices = random.Random(1)
middle = (195, 400)


def contents(oak):
    return len(oak["holes"]) + len(oak["sketch"]["marks"]) + len(oak["acorns"])


with phone() as tab:
    for (tool, holes, marks), zoom in zip(tools, [1.1, 1.4, 2, 4]):
        ground, sketch = {"fallen": [], "saplings": []}, {"id": "id", "marks": marks}
        oak = {"year": 1, "day": 0, "holes": holes, "acorns": [], "ground": ground, "sketch": sketch}
        tab.open(390, 844, oak=oak)
        tab.choose(tool)
        tab.zoom(zoom)
        assert tab.view()["scale"] > 1, tab.view()

        # Each drag is followed by one that goes back, so that the trunk stays under the finger.
        for angle in [0, choices.uniform(0, math.pi)]:
            for length in [70, -70]:
                before = tab.view()
                tab.swipe(middle, (middle[0] + length * math.cos(angle), middle[1] + length * math.sin(angle)))
                tab.rest()
                assert tab.saved_oak() == oak, f"a drag used {tool} at {before}"
                assert tab.view() != before, f"a drag didn't move the view from {before}"

        tab.tap(middle)
        tab.rest()
        assert abs(contents(tab.saved_oak()) - contents(oak)) == 1, f"a tap didn't use {tool} once"
