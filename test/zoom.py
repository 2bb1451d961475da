#!/usr/bin/env -S python3 -B
"""While the page is pinched in, a drag only moves the view, and a tap uses the tool."""
from chromium import phone

with phone() as oak:
    oak.open_bare(390, 844)
    oak.zoom(1.4)
    before = oak.view()
    oak.swipe((250, 350), (150, 350))
    oak.rest()
    assert oak.view()["left"] > before["left"] and oak.holes() == 0, (before, oak.view(), oak.holes())
    oak.tap((200, 400))
    oak.rest()
    assert oak.holes() == 1, oak.holes()

    oak.open_bare(390, 844)
    oak.zoom(1.4)
    oak.zoom(0.5)
    assert oak.view()["scale"] == 1, oak.view()
    oak.swipe(oak.on_trunk(60, 190), oak.on_trunk(180, 190))
    oak.rest()
    assert oak.holes() == 5, oak.holes()
