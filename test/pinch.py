#!/usr/bin/env -S python3 -B
"""A pinch zooms and uses no tool, wherever its fingers are."""
from chromium import phone

on_trunk, on_tools = ((228, 493), (298, 443)), ((150, 660), (80, 710))

with phone() as oak:
    oak.open(844, 390)
    oak.pinch(((560, 250), (490, 250)), ((680, 200), (750, 200)))
    assert oak.view()["scale"] > 1 and oak.holes() == 291, (oak.view(), oak.holes())

    for chalks_first in [False, True]:
        for fingers in [(on_trunk, on_tools), (on_tools, on_trunk)]:
            oak.open_bare(390, 844)
            if chalks_first:
                oak.choose("Chalk first")
            oak.pinch(*fingers)
            assert oak.view()["scale"] > 1, oak.view()
            assert (oak.holes(), oak.marks()) == (0, 0), (fingers, oak.holes(), oak.marks())

    # The first finger slides a little before the second lands.
    oak.open_bare(390, 844)
    oak.touch("Start", (160, 400))
    oak.slide(((160, 400), (152, 400)), seconds=0.05)
    oak.pinch(((152, 400), (90, 400)), ((240, 400), (300, 400)), first_is_down=True)
    assert oak.view()["scale"] > 1 and oak.holes() == 0, (oak.view(), oak.holes())
