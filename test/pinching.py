#!/usr/bin/env -S python3 -B
"""The two fingers of a pinch use no tool, wherever they are."""
from chromium import open_tab

on_trunk, on_tools = ((228, 493), (298, 443)), ((150, 660), (80, 710))

with open_tab() as tab:
    tab.open(844, 390)
    tab.pinch(((560, 250), (490, 250)), ((680, 200), (750, 200)))
    assert tab.view()["scale"] > 1 and tab.holes() == 291, (tab.view(), tab.holes())

    for chalks_first in [False, True]:
        for fingers in [(on_trunk, on_tools), (on_tools, on_trunk)]:
            tab.open_bare(390, 844)
            if chalks_first:
                tab.choose("Chalk first")
            tab.pinch(*fingers)
            assert tab.view()["scale"] > 1, tab.view()
            assert (tab.holes(), tab.marks()) == (0, 0), (fingers, tab.holes(), tab.marks())

    # The first finger slides a little before the second lands.
    tab.open_bare(390, 844)
    tab.touch("Start", (160, 400))
    tab.slide(((160, 400), (152, 400)), seconds=0.05)
    tab.pinch(((152, 400), (90, 400)), ((240, 400), (300, 400)), first_is_down=True)
    assert tab.view()["scale"] > 1 and tab.holes() == 0, (tab.view(), tab.holes())
