#!/usr/bin/env python3
"""Turns the wheel over the stall with Ctrl held, which a page test's wheel never reports."""
import sys

sys.dont_write_bytecode = True
from chromium import expect, failures, open_page

CTRL = 2

HELPERS = """
let turns = 0
addEventListener('wheel', () => turns++)
"""


def turn_up(page, pixels, modifiers=0):
    """Returns what the Tilt slider then says."""
    turns = page.run("turns")
    page.call("Input.dispatchMouseEvent", type="mouseWheel", x=400, y=300, deltaX=0, deltaY=-pixels,
              modifiers=modifiers)
    while page.run("play(1).then(() => turns)") == turns:
        pass
    return page.run("play(1).then(() => find('label:has([aria-label=Tilt]) b').textContent)")


def main():
    with open_page(HELPERS) as page:
        page.resize(1280, 720)
        expect("60 pixels with Ctrl", turn_up(page, 60, CTRL), "0°")
        expect("60 pixels without it", turn_up(page, 60), "5°")
        expect("600 more", turn_up(page, 600), "13°")
    sys.exit("\n".join(failures) or None)


main()
