#!/usr/bin/env -S python3 -B
"""A pen that scrolls the page uses no tool, and one that doesn't can draw in any direction."""
from chromium import open_tab

pen = {"pointerType": "pen", "button": "left"}

with open_tab() as tab:
    tab.open_bare(390, 844)
    start, end = tab.on_trunk(360, 294), tab.on_trunk(360, 190)

    # Chromium's emulated pen never scrolls, so this sends what a tablet's browser does when it takes over.
    tab.mouse("Pressed", start, **pen)
    tab.mouse("Moved", (start[0], start[1] - 10), **pen)
    tab.ask("document.querySelector('.trunk').dispatchEvent(new PointerEvent('pointercancel', {pointerType: 'pen'}))")
    tab.mouse("Released", end, **pen)
    tab.rest()
    assert tab.holes() == 0, f"a scroll left {tab.holes()} holes"

    for kind, point in [("Pressed", start), ("Moved", end), ("Released", end)]:
        tab.mouse(kind, point, **pen)
    tab.rest()
    assert tab.holes() == 5, f"a stroke upward left {tab.holes()} holes"
