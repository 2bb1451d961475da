#!/usr/bin/env -S python3 -B
"""A pen that scrolls the page uses no tool, and one that doesn't can draw in any direction."""
from chromium import phone

pen = {"pointerType": "pen", "button": "left"}

with phone() as oak:
    oak.open_bare(390, 844)
    start, end = oak.on_trunk(360, 294), oak.on_trunk(360, 190)

    # Chromium's emulated pen never scrolls, so this sends what a tablet's browser does when it takes over.
    oak.mouse("Pressed", start, **pen)
    oak.mouse("Moved", (start[0], start[1] - 10), **pen)
    oak.ask("document.querySelector('.trunk').dispatchEvent(new PointerEvent('pointercancel', {pointerType: 'pen'}))")
    oak.mouse("Released", end, **pen)
    oak.rest()
    assert oak.holes() == 0, f"a scroll left {oak.holes()} holes"

    for kind, point in [("Pressed", start), ("Moved", end), ("Released", end)]:
        oak.mouse(kind, point, **pen)
    oak.rest()
    assert oak.holes() == 5, f"a stroke upward left {oak.holes()} holes"
