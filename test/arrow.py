#!/usr/bin/env python3
"""Tosses the fish out of the picture, and reads its height off the canvas, as no page test can."""
import re
import sys

sys.dont_write_bytecode = True
from chromium import expect, failures, open_page

HELPERS = """
let words = []
const fillText = CanvasRenderingContext2D.prototype.fillText
CanvasRenderingContext2D.prototype.fillText = function (text, ...place) {
  words.push(text)
  fillText.call(this, text, ...place)
}

// Whether the arrow's color is in a row across the top, which is at 90 of the stall's 740 units.
function hasArrow() {
  const stall = find('#stall'), y = Math.round(stall.height * 90 / 740)
  const row = new Uint32Array(stall.getContext('2d').getImageData(0, y, stall.width, 1).data.buffer)
  return row.includes(0xff8fa5f9)
}

async function look() {
  words = []
  await play(1)
  return [hasArrow(), words.find(text => text.endsWith(' m')) ?? '']
}
"""


def point(page, x, y, frames):
    """Returns, for each frame, whether there's an arrow and the height that's written."""
    left, top, scale = page.run("(box => [box.x, box.y, box.width / 1400])"
                                "(find('#stall').getBoundingClientRect())")
    page.call("Input.dispatchMouseEvent", type="mouseMoved", x=left + x * scale, y=top + y * scale)
    return [page.run("look()") for _ in range(frames)]


def main():
    with open_page(HELPERS) as page:
        page.resize(1280, 720)
        before = point(page, 540, 620, 30)
        for step in range(1, 21):
            before += point(page, 540, 620 - 9 * step, 1)
        before += point(page, 540, 440, 20)
        toss = point(page, 540, 130, 60)

    expect("arrows before the toss", [frame for frame in before if any(frame)], [])
    marks = "".join("^" if height else "." for _, height in toss)
    expect(f"one stretch with a height, in {marks}", bool(re.fullmatch(r"\.+\^+\.+", marks)), True)
    expect("arrows", "".join("^" if has_arrow else "." for has_arrow, _ in toss), marks)

    # The top of the picture is 1.55 meters above the ice.
    meters = [float(height.removesuffix(" m")) for _, height in toss if height]
    expect(f"a peak of over 2 meters, in {meters}", max(meters) > 2, True)
    expect(f"both ends near the top, in {meters}", [1.55 < meters[i] < 1.9 for i in (0, -1)], [True] * 2)
    sys.exit("\n".join(failures) or None)


main()
