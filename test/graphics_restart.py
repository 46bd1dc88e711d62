#!/usr/bin/env python3
"""When the browser's graphics restart, its canvases are wiped, and the pictures have to come back.

A page test can't cause that, so this crashes Chromium's graphics process, and reads every canvas.
"""
import sys

from chromium import WITH_LARVAE, Tab, open_browser

# The canvases have to be drawn by a GPU, even if it's one in software.
GPU_FLAGS = [
    "--ignore-gpu-blocklist",
    "--use-angle=swiftshader",
    "--enable-gpu-rasterization",
    "--enable-unsafe-swiftshader",
]

# Each canvas is read from a copy, since Chromium takes one that's often read off the GPU.
READERS = """
    var canvases = () => [...document.querySelectorAll('canvas')]
    var pixels = canvas => {
        const {width, height} = canvas
        const pen = new OffscreenCanvas(width, height).getContext('2d', {willReadFrequently: true})
        pen.fillStyle = 'gray'
        pen.fillRect(0, 0, width, height)
        pen.drawImage(canvas, 0, 0)
        return pen.getImageData(0, 0, width, height).data
    }
    var is_in_view = canvas => {
        const {top, bottom} = canvas.getBoundingClientRect()
        return bottom > 0 && top < innerHeight
    }
    var is_painted = canvas => pixels(canvas).some((level, at) => at % 4 < 3 && level != 128)

    // Chromium doesn't always round a curve's smoothed edge the same way, so a level may be 1 out.
    var differs = (canvas, before) => pixels(canvas).some((level, at) => Math.abs(level - before[at]) > 1)
    var restored = 0
    document.addEventListener('contextrestored', () => restored++, true)
"""

ALL_ELSE = "JSON.stringify([document.body.innerText, {...localStorage}])"


def expect_recovery(tab):
    tab.wait_for_frames()
    tab.wait_for("canvases().every(is_painted)")
    tab.run("var before = canvases().map(pixels); restored = 0")
    all_else = tab.run(ALL_ELSE)
    tab.browser.send("Browser.crashGpuProcess")
    tab.wait_for("restored > 0")
    for which, seconds in [("is_in_view(canvas)", 10), ("true", 60)]:
        lost = f"canvases().filter((canvas, at) => {which} && differs(canvas, before[at]))"
        if not tab.becomes_true(f"{lost}.length == 0", seconds):
            names = tab.run(f"{lost}.map(canvas => canvas.ariaLabel ?? canvas.className)")
            sys.exit(f"These {len(names)} pictures weren't back after {seconds} s: {'; '.join(names)}")
    if tab.run(ALL_ELSE) != all_else:
        sys.exit("The restart changed the page's words or its save.")


with open_browser(*GPU_FLAGS) as browser:
    tab = Tab(browser, WITH_LARVAE)
    tab.run(READERS)
    for button in ["Feed", "Offer Jasper to the collector", "Open the next letter", "Hint", "Left lamp: Mercury"]:
        tab.click(button)
    tab.run("""
        var tilt = document.querySelector('[aria-label="Left tilt"]')
        tilt.value = 40
        tilt.dispatchEvent(new Event('input', {bubbles: true}))
    """)
    tab.wait_for("document.body.innerText.includes('under mercury, tilted 40°')")
    expect_recovery(tab)

    # It can happen again, with a collector's thanks open.
    tab.run("document.querySelector('[role=tab]:nth-child(2)').click()")
    tab.click("Offer Zircon to the collector")
    tab.wait_for("document.querySelector('.thanks canvas') != null")
    expect_recovery(tab)
