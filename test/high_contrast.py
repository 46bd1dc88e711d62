#!/usr/bin/env python3
"""In high contrast the browser replaces the page's backgrounds, and some of those are pictures.

A page test can't force colors, so this has Chromium do it, and reads its screenshots.
"""
import sys

from chromium import WITH_LARVAE, Tab, open_browser

READERS = """
    var all = selector => [...document.querySelectorAll(selector)]

    // These have nothing in them, so their backgrounds are all that they show.
    var painted_blanks = () => all('main :empty:not(canvas, input, svg *)').filter(element => {
        const style = getComputedStyle(element)
        return style.backgroundImage != 'none' || style.backgroundColor != 'rgba(0, 0, 0, 0)'
    })

    // The colors along a line through an element's middle, with 3 pixels more at each end.
    var line_through = element => {
        const {x, y, width, height} = element.getBoundingClientRect()
        const {data} = screenshot.getImageData(x - 3, y + height / 2, width + 6, 1)
        return Array.from({length: data.length / 4}, (_, at) => [...data.slice(4 * at, 4 * at + 3)])
    }
"""


def look(tab, media):
    tab.set_media(media)
    tab.take_screenshot()


def lines_through(tab, selector):
    return tab.run(f"all('{selector}').map(line_through)")


def middle(line):
    return line[len(line) // 2]


def stand_apart(one, other):
    return max(abs(a - b) for a, b in zip(one, other)) > 100


# However near its color is to the background, something at each end stands out from that.
def has_edges(line):
    return all(any(stand_apart(color, end[0]) for color in end) for end in [line[:6], line[::-1][:6]])


def count_stripes(line):
    is_lit = [stand_apart(color, line[0]) for color in line]
    return sum(now and not before for before, now in zip(is_lit, is_lit[1:]))


faults = []
with open_browser() as browser:
    tab = Tab(browser, WITH_LARVAE, height=1200)
    tab.run(READERS)
    tab.click("Buy the loupe for 2 guineas")
    tab.click("Hint")
    look(tab, {})
    colors = [middle(line) for line in lines_through(tab, ".swatch")]
    assert len(colors) == 14 and len(set(map(tuple, colors))) > 10
    assert tab.run("var blanks = painted_blanks(); blanks.length") >= 14 + 10 + 7

    for theme in ["dark", "light"]:
        look(tab, {"forced-colors": "active", "prefers-color-scheme": theme})
        swatches = lines_through(tab, ".swatch")
        if [middle(line) for line in swatches] != colors:
            faults.append(f"In the {theme} theme, the swatches have lost their colors.")
        if not all(map(has_edges, swatches)):
            faults.append(f"In the {theme} theme, a swatch has no edge.")
        if [count_stripes(line) for line in lines_through(tab, ".films")] != [10, 7]:
            faults.append(f"In the {theme} theme, Beryl's layers can't be counted.")
        if unseen := [line for line in tab.run("blanks.map(line_through)") if count_stripes(line) == 0]:
            faults.append(f"In the {theme} theme, {len(unseen)} things that were painted can't be seen.")
        if 0 in map(count_stripes, lines_through(tab, "button[aria-pressed=true]")):
            faults.append(f"In the {theme} theme, a button that's on can't be seen.")

if faults:
    sys.exit("\n".join(faults))
