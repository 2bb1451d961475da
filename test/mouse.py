#!/usr/bin/env -S python3 -B
"""The ring stays with a resting mouse as a trackpad pinches and pans the page, and a click drills it."""
import math

from chromium import phone

mouse, button = (450, 300), {"button": "left", "clickCount": 1}

with phone() as oak:
    oak.open_bare(900, 800, is_mobile=False)
    oak.mouse("Moved", mouse)
    oak.zoom(2, mouse)
    for holes, (across, down) in enumerate([(0, 0), (90, 0), (0, 120)], start=1):
        oak.mouse("Wheel", mouse, deltaX=across, deltaY=down)
        oak.rest()
        ring = oak.ask("(ring => [ring.cx.baseVal.value, ring.cy.baseVal.value])(document.querySelector('.aim'))")
        assert math.dist(oak.on_trunk(*ring), mouse) < 24, (oak.on_trunk(*ring), oak.view())
        oak.mouse("Pressed", mouse, **button)
        oak.mouse("Released", mouse, **button)
        oak.wait_until(f"!!document.querySelector('.holes .hole[cx=\"{ring[0]}\"][cy=\"{ring[1]}\"]')")
        assert oak.holes() == holes, oak.holes()
