#!/usr/bin/env -S python3 -B
"""A touch that stops a gliding page uses no tool."""
import time

from chromium import open_tab


def stop_a_glide(tab, prepare, flick, delay, touch):
    """On a busy machine the glide may be over before the touch lands, and then this begins again."""
    for _ in range(10):
        prepare(tab)
        tab.ask("onscroll = visualViewport.onscroll = () => window.moved_at = performance.now()")
        tab.ask("onpointerdown = () => window.stillness = performance.now() - window.moved_at")
        tab.swipe(*flick, seconds=0.13)
        time.sleep(delay)
        tab.tap(touch)
        tab.rest()
        if tab.ask("stillness < 100") and tab.view()["top"] > 100:
            return
    assert False, "the touch never stopped the page on its way"


def scroll_the_owl_down(tab):
    tab.open(390, 844)
    tab.ask("scrollTo(0, 600)")
    tab.rest()


def zoom_in_on_bare_bark(tab):
    tab.open_bare(390, 844)
    tab.zoom(4)


with open_tab() as tab:
    stop_a_glide(tab, scroll_the_owl_down, ((200, 300), (200, 476)), 0.25, (195, 50))
    assert tab.holes() == 291, f"stopping the glide left {tab.holes()} holes"

    tab.ask("scrollTo(0, 0)")
    tab.rest()
    tab.tap(tab.on_trunk(360, 190))
    tab.rest()
    assert tab.holes() == 292, f"a tap at rest left {tab.holes()} holes"

    # A glide within a zoomed view doesn't scroll the page itself.
    stop_a_glide(tab, zoom_in_on_bare_bark, ((195, 450), (195, 350)), 0.1, (195, 400))
    assert tab.holes() == 0, f"looking around left {tab.holes()} holes"
