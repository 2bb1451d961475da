#!/usr/bin/env -S python3 -B
"""The ring stays with a resting mouse as a trackpad pinches and pans the page, and a click drills it."""
import math

from chromium import open_tab

mouse, button = (450, 300), {"button": "left", "clickCount": 1}

with open_tab() as tab:
    tab.open_bare(900, 800, is_mobile=False)
    tab.mouse("Moved", mouse)
    tab.zoom(2, mouse)
    for holes, (across, down) in enumerate([(0, 0), (90, 0), (0, 120)], start=1):
        tab.mouse("Wheel", mouse, deltaX=across, deltaY=down)
        tab.rest()
        ring = tab.ask("(ring => [ring.cx.baseVal.value, ring.cy.baseVal.value])(document.querySelector('.aim'))")
        assert math.dist(tab.on_trunk(*ring), mouse) < 24, (tab.on_trunk(*ring), tab.view())
        tab.mouse("Pressed", mouse, **button)
        tab.mouse("Released", mouse, **button)
        tab.wait_until(f"!!document.querySelector('.holes .hole[cx=\"{ring[0]}\"][cy=\"{ring[1]}\"]')")
        assert tab.holes() == holes, tab.holes()
