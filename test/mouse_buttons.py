#!/usr/bin/env python3
"""Only the left mouse button tilts a beetle.

A page test can't drag with any other, so this has Chromium do it.
"""
import sys

from chromium import Tab, open_browser

STAGE = """document.querySelector('[aria-label="Left stage"]')"""


def drag_across(tab, button):
    """Drags a sixth of the way across the left stage, and returns its tilt and its words."""
    box = tab.run(f"{STAGE}.querySelector('.lit').getBoundingClientRect().toJSON()")
    start, y = box["x"] + 20, box["y"] + box["height"] / 2
    end = start + box["width"] / 6
    for event, x in [("mousePressed", start), ("mouseMoved", end), ("mouseReleased", end)]:
        tab.send("Input.dispatchMouseEvent", type=event, x=x, y=y, button=button, clickCount=1)
    tab.wait_for_frames()
    return tab.run(f"[{STAGE}.querySelector('input').value, {STAGE}.querySelector('.verdict').textContent]")


with open_browser() as browser:
    tab = Tab(browser)
    for button in ["right", "middle"]:
        if (shown := drag_across(tab, button)) != ["0", "green at the window"]:
            sys.exit(f"After a drag with the {button} button, the stage shows {shown}.")
    tilt, words = drag_across(tab, "left")
    if tilt != "30" or not words.endswith("at the window, tilted 30°"):
        sys.exit(f"After a drag with the left button, the stage shows {[tilt, words]}.")
