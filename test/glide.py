#!/usr/bin/env -S python3 -B
"""A touch that stops a gliding page uses no tool."""
import time

from chromium import phone

with phone() as owl:
    owl.open(390, 844)

    # On a busy machine, the glide may be over before the touch lands.
    for _ in range(10):
        owl.ask("scrollTo(0, 600)")
        owl.rest()
        owl.swipe((200, 300), (200, 476), seconds=0.13)
        time.sleep(0.25)
        owl.tap((195, 50))
        owl.rest()
        assert owl.holes() == 291, f"stopping the glide left {owl.holes()} holes"
        if 100 < owl.view()["top"] < 400:
            break
    else:
        assert False, "the touch never stopped the page on its way"

    owl.ask("scrollTo(0, 0)")
    owl.rest()
    owl.tap(owl.on_trunk(360, 190))
    owl.rest()
    assert owl.holes() == 292, f"a tap at rest left {owl.holes()} holes"

    # A glide within a zoomed view doesn't scroll the page itself.
    for _ in range(10):
        owl.open_bare(390, 844)
        owl.zoom(4)
        owl.ask("visualViewport.onscroll = event => window.moved_at = event.timeStamp")
        owl.ask("onpointerdown = event => window.stillness = event.timeStamp - window.moved_at")
        owl.swipe((195, 450), (195, 350), seconds=0.13)
        time.sleep(0.1)
        owl.tap((195, 400))
        owl.rest()
        if owl.ask("stillness < 100"):
            assert owl.holes() == 0, f"looking around left {owl.holes()} holes"
            break
    else:
        assert False, "the touch never met a gliding view"
