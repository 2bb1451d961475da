#!/usr/bin/env -S python3 -B
"""Only the mouse's left button uses the tool. A page test has no middle button to try."""
from chromium import open_tab

with open_tab() as tab:
    tab.open_bare(1280, 800, is_mobile=False)
    first_tile = tab.on_trunk(60, 190)
    tab.mouse("Moved", first_tile)
    for button, holes in [("right", 0), ("middle", 0), ("left", 1)]:
        for kind in ["Pressed", "Released"]:
            tab.mouse(kind, first_tile, button=button, clickCount=1)
        tab.rest()
        assert tab.holes() == holes, f"the {button} button left {tab.holes()} holes"
