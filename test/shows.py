#!/usr/bin/env python3
"""Lets whole shows run out on the built page, with Space and the mouse button held at closing."""
import sys

sys.dont_write_bytecode = True
from chromium import expect, failures, open_page

HELPERS = """
// Painting the stall in software would make a show take minutes.
HTMLCanvasElement.prototype.getContext = () => null

const texts = selector => [...document.querySelectorAll(selector)].map(it => it.textContent.trim())

// Notes the second at which each customer is first seen, and what they ask for.
async function watch(seconds) {
  const seen = new Set(), arrivals = []
  for (let second = 0; second < seconds; second++) {
    await play(10)
    for (const card of document.querySelectorAll('.request')) {
      const words = selector => card.querySelector(selector).textContent
      if (!seen.has(card)) arrivals.push([second, `${words('.wetness')} ${words('.stunt')}`])
      seen.add(card)
    }
    await play(10)
  }
  return arrivals
}
"""

SPACE = (" ", "Space")


def mouse(page, kind, selector):
    x, y = page.run(f"(box => [box.x + box.width / 2, box.y + box.height / 2])"
                    f"(find('{selector}').getBoundingClientRect())")
    page.call("Input.dispatchMouseEvent", type=kind, x=x, y=y, button="left", clickCount=1)


def click(page, selector):
    for kind in ["mousePressed", "mouseReleased"]:
        mouse(page, kind, selector)


def test_idle_show(page, pressed, released):
    """Holds both down on `pressed` in the last second, and lets go over `released`."""
    click(page, ".start button")
    times, requests = zip(*page.run("watch(179)"))
    expect("arrivals", times, (0, 5, 10, 45, 50, 55, 90, 95, 100, 135, 140, 145))
    expect("different requests", len(set(requests[:11])), 11)
    page.run("play(10)")
    expect("the last second", page.run("texts('#clock, .patience')"), ["0:01", "1 s", "6 s", "11 s"])

    mouse(page, "mousePressed", pressed)
    page.down(*SPACE)
    for _ in range(10):
        page.run("play(2)")
        page.down(*SPACE, is_repeat=True)
    page.up(*SPACE)
    mouse(page, "mouseMoved", released)
    mouse(page, "mouseReleased", released)
    page.run("play(100)")
    expect(f"the receipt, after letting go of {pressed}", page.run("texts('.receipt dd, #total')"),
           ["9", "£0", "£0", "96 dabs"])
    return requests


def main():
    with open_page(HELPERS) as page:
        first = test_idle_show(page, "#stall", ".receipt button")
        second = test_idle_show(page, ".end-show", ".start button")
        expect("two shows dealt alike", first == second, False)
        click(page, ".receipt button")
        expect("receipts, once it's dismissed", page.run("play(1).then(() => texts('.receipt'))"), [])
    sys.exit("\n".join(failures) or None)


main()
