#!/usr/bin/env -S python3 -B
"""A touch that stops a gliding page uses no tool."""
import time

from chromium import phone


def stop_a_glide(tab, prepare, flick, delay, touch):
    """On a busy machine the glide may be over before the touch lands, and then this begins again."""
    for _ in range(10):
        prepare()
        tab.ask("onscroll = visualViewport.onscroll = () => window.moved_at = performance.now()")
        tab.ask("onpointerdown = () => window.stillness = performance.now() - window.moved_at")
        tab.swipe(*flick, seconds=0.13)
        time.sleep(delay)
        tab.tap(touch)
        tab.rest()
        if tab.ask("stillness < 100") and tab.view()["top"] > 100:
            return
    assert False, "the touch never stopped the page on its way"


def scroll_the_owl_down():
    oak.open(390, 844)
    oak.ask("scrollTo(0, 600)")
    oak.rest()


def zoom_in_on_bare_bark():
    oak.open_bare(390, 844)
    oak.zoom(4)


with phone() as oak:
    stop_a_glide(oak, scroll_the_owl_down, ((200, 300), (200, 476)), 0.25, (195, 50))
    assert oak.holes() == 291, f"stopping the glide left {oak.holes()} holes"

    oak.ask("scrollTo(0, 0)")
    oak.rest()
    oak.tap(oak.on_trunk(360, 190))
    oak.rest()
    assert oak.holes() == 292, f"a tap at rest left {oak.holes()} holes"

    # A glide within a zoomed view doesn't scroll the page itself.
    stop_a_glide(oak, zoom_in_on_bare_bark, ((195, 450), (195, 350)), 0.1, (195, 400))
    assert oak.holes() == 0, f"looking around left {oak.holes()} holes"
