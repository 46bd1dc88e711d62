#!/usr/bin/env python3
"""Someone with only a keyboard has to see where they are.

A page test can't read a style, so this takes a picture at each press of Tab, and compares it with
one in which no control has the focus.
"""
import sys

from chromium import Tab, open_browser, record

# Both beetles can be offered.
WINNER = record((9, 164), (9, 188))
GAME = {
    "stet_version": 2,
    "cabinet": [{"id": 0, "record": WINNER}],
    "young": [{"id": 1, "record": WINNER}],
    "next_id": 2,
}

READERS = """
    var levels = () => screenshot.getImageData(0, 0, innerWidth, innerHeight).data
    var focused = () => document.activeElement.ariaLabel ?? document.activeElement.textContent
    var is_painted = canvas => canvas.getContext('2d').getImageData(0, 0, canvas.width, canvas.height).data.some(Boolean)

    // Edges vary a little between pictures, so only a strong change counts.
    var shows_a_ring = plain => levels().filter((level, at) => Math.abs(level - plain[at]) > 60).length >= 150
"""


def unseen_stops(tab, count):
    """Presses Tab this many times, and names each control on which the focus can't be seen."""
    tab.take_screenshot()
    tab.run("var plain = levels()")
    unseen = []
    for _ in range(count):
        tab.press("Tab")
        tab.take_screenshot()
        if not tab.run("shows_a_ring(plain)"):
            unseen.append(tab.run("focused()"))
    return unseen


with open_browser() as browser:
    tab = Tab(browser, GAME, height=1200)  # The window is too tall to scroll.
    tab.run(READERS)
    tab.click("Pair Beryl")

    # A picture that came late would pass for a ring, and so would a scroll.
    tab.wait_for("[...document.querySelectorAll('canvas')].every(is_painted)")
    unseen = unseen_stops(tab, 29)
    assert tab.run("focused()") == "Offer Beryl to the collector", "that's the last stop"
    assert tab.run("scrollY") == 0

    tab.click("Field guide")
    unseen += unseen_stops(tab, 1)
    assert tab.run("focused()") == "Back to the beetles"

if unseen:
    sys.exit(f"The focus can't be seen on these: {'; '.join(unseen)}")
