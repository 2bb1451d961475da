#!/usr/bin/env -S python3 -B
"""While the page is zoomed in, a drag only moves the view, and a tap uses the tool on one tile."""
import math
import random

from chromium import open_tab

every_tile = [[cell, "green"] for cell in range(472)]

# Each tool gets an oak on which it would change any tile.
tools = [
    ("Widest, for green", [], []),
    ("Chalk first", [], []),
    ("Rub out", [], every_tile),
    ("Press in acorns", every_tile, []),
]

choices = random.Random(1)
middle = (195, 400)


def contents(oak):
    return len(oak["holes"]) + len(oak["sketch"]["marks"]) + len(oak["acorns"])


def drag_sideways(tab):
    """This is just how a stroke would begin."""
    tab.open_bare(390, 844)
    tab.zoom(1.4)
    before = tab.view()
    tab.swipe((250, 350), (150, 350))
    tab.rest()
    assert tab.view()["left"] > before["left"] and tab.holes() == 0, (before, tab.view(), tab.holes())
    tab.tap((200, 400))
    tab.rest()
    assert tab.holes() == 1, tab.holes()


def drag_with_each_tool(tab):
    for (tool, holes, marks), zoom in zip(tools, [1.1, 1.4, 2, 4]):
        ground, sketch = {"fallen": [], "saplings": []}, {"id": "id", "marks": marks}
        oak = {"year": 1, "day": 0, "holes": holes, "acorns": [], "ground": ground, "sketch": sketch}
        tab.open(390, 844, oak=oak)
        tab.choose(tool)
        tab.zoom(zoom)
        assert tab.view()["scale"] > 1, tab.view()

        # Each drag is followed by one that goes back, so that the trunk stays under the finger.
        for angle in [0, choices.uniform(0, math.pi)]:
            for length in [70, -70]:
                before = tab.view()
                tab.swipe(middle, (middle[0] + length * math.cos(angle), middle[1] + length * math.sin(angle)))
                tab.rest()
                assert tab.saved_oak() == oak, f"a drag used {tool} at {before}"
                assert tab.view() != before, f"a drag didn't move the view from {before}"

        tab.tap(middle)
        tab.rest()
        assert abs(contents(tab.saved_oak()) - contents(oak)) == 1, f"a tap didn't use {tool} once"


def draw_after_zooming_out(tab):
    tab.open_bare(390, 844)
    tab.zoom(1.4)
    tab.zoom(0.5)
    assert tab.view()["scale"] == 1, tab.view()
    tab.swipe(tab.on_trunk(60, 190), tab.on_trunk(180, 190))
    tab.rest()
    assert tab.holes() == 5, tab.holes()


with open_tab() as tab:
    drag_sideways(tab)
    drag_with_each_tool(tab)
    draw_after_zooming_out(tab)
