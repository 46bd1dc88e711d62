#!/usr/bin/env python3
"""Someone with only a keyboard has to see where they are.

A page test can't read a style, so this takes a picture at each press of Tab, and compares it with
one in which no control has the focus. It's in Python because this copy of Stet can't read a PNG.
"""
import functools
import pathlib
import struct
import subprocess
import sys
import zlib

# Both beetles can be offered, and one is paired. The window is too tall to scroll.
STEPS = """\
tab = open_blank_tab(); tab.set_reduced_motion(true); tab.set_frame_rate(10); tab.resize(1280, 1200)
  record = `{"outer": {"count": 9, "thickness": 164}, "inner": {"count": 9, "thickness": 188}}`
    saved = `{"next_id": 2, "cabinet": [{"id": 0, "record": R}], "young": [{"id": 1, "record": R}]}`
      tab.store(:local, "beetles", saved.replace("R", record)); tab.visit("/")
        tab.click("Pair Beryl"); tab.click(css("h1")); wait(2s); tab.screenshot("focus-page")
          for stop in 1..=29 { tab.press("tab"); tab.screenshot("focus-page-{stop}") }
            if not tab.is_focused("Offer Beryl to the collector") { panic("that's the last stop") }
          tab.press_in("Field guide", "enter"); wait(1s); tab.screenshot("focus-guide")
            tab.press("tab"); tab.screenshot("focus-guide-1")
"""

SCREENSHOTS = pathlib.Path("tmp/screenshots")


# Most rows are the same in every picture.
@functools.cache
def unfiltered(line, above, channels):
    kind, row = line[0], bytearray(line[1:])
    for at, up in enumerate(above):
        left, corner = (row[at - channels], above[at - channels]) if at >= channels else (0, 0)
        if kind == 4:
            guess = min(left, up, corner, key=lambda near: abs(left + up - corner - near))
        else:
            guess = (0, left, up, (left + up) // 2)[kind]
        row[at] = (row[at] + guess) % 256
    return bytes(row)


def rows_of(name):
    png = (SCREENSHOTS / f"focus-{name}.png").read_bytes()
    width, _, _, color_type = struct.unpack_from(">IIBB", png, 16)
    channels = {2: 3, 6: 4}[color_type]
    packed, at = b"", 8
    while at < len(png):
        size, kind = struct.unpack_from(">I4s", png, at)
        if kind == b"IDAT":
            packed += png[at + 8 : at + 8 + size]
        at += size + 12

    lines, stride = zlib.decompress(packed), 1 + width * channels
    row = bytes(width * channels)
    for at in range(0, len(lines), stride):
        row = unfiltered(lines[at : at + stride], row, channels)
        yield row


# Edges vary a little between pictures, so only a strong change counts.
def shows_a_ring(focused, plain):
    rows = [(a, b) for a, b in zip(rows_of(focused), rows_of(plain)) if a != b]
    return sum(abs(x - y) > 60 for a, b in rows for x, y in zip(a, b)) >= 150


for old in SCREENSHOTS.glob("focus-*.png"):
    old.unlink()
run = subprocess.run(
    ["stet", "eval", "--for", "5m", "site/src/app.stet"], input=STEPS, text=True, capture_output=True
)
if run.returncode != 0:
    sys.exit(run.stdout + run.stderr)

unseen = [
    f"{screen}-{stop}"
    for screen, stops in [("page", 29), ("guide", 1)]
    for stop in range(1, stops + 1)
    if not shows_a_ring(f"{screen}-{stop}", screen)
]
if unseen:
    sys.exit(f"The focus can't be seen in these pictures in {SCREENSHOTS}: {', '.join(unseen)}")
