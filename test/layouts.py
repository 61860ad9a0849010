#!/usr/bin/env python3
"""Plays the built page in Chromium, on keyboards that aren't QWERTY.

A page test can't do that, since its keyboard is always QWERTY and has no Caps Lock. Here each key
is given by its place and by what it types.
"""
import sys
import unicodedata

sys.dont_write_bytecode = True
from chromium import expect, failures, open_page

CTRL, SHIFT = 2, 8

# This runs in the page, before its own script.
HELPERS = """
let firstStrength = 100
const slider = label => find(`input[aria-label=${label}]`)
const soundIsOff = () => find('[aria-label="Turn the sound on"]') != null
const hasPaper = () => find('.swap').textContent.includes('Give')

function slide(label, value) {
  slider(label).value = value
  for (const type of ['input', 'change']) {
    slider(label).dispatchEvent(new Event(type, { bubbles: true }))
  }
}

// Empty hands are drawn at these points only while they're fists, as in app.tests.
function isPainted(x, y) {
  const stall = find('#stall'), scale = stall.width / 1400
  return stall.getContext('2d').getImageData(x * scale, y * scale, 1, 1).data[3] == 255
}

// Plays a tenth of a second, and names all that isn't as it was at first.
async function changes() {
  await play(2)
  if (find('dialog')) return ['help']
  const [strength, tilt] = [...document.querySelectorAll('.toolbar b')]
    .map(figure => parseInt(figure.textContent))
  const seen = {
    'left mitt': !hasPaper() && isPainted(410, 395),
    'right mitt': !hasPaper() && isPainted(530, 395),
    'tilt up': tilt > 0,
    'tilt down': tilt < 0,
    'paper': hasPaper(),
    [`strength ${strength}`]: strength != firstStrength,
    'sound off': soundIsOff(),
  }
  return Object.keys(seen).filter(name => seen[name])
}

// Puts the controls back as they were at first, but leaves the keys alone.
async function reset() {
  find('dialog .primary')?.click()
  if (soundIsOff()) find('[aria-label="Turn the sound on"]').click()
  const hadPaper = hasPaper()
  if (hadPaper) find('.swap').click()
  await settle()
  slide('Tilt', 0)
  slide('Strength', firstStrength)
  await play(hadPaper ? 10 : 1)
}

async function pointAt(x, y, frames) {
  const stall = find('#stall'), box = stall.getBoundingClientRect(), scale = box.width / 1400
  const place = { clientX: box.x + x * scale, clientY: box.y + y * scale }
  stall.dispatchEvent(new PointerEvent('pointermove', { ...place, bubbles: true }))
  await play(frames)
}

// Scoops the fish up in the paper, puts it down and gives the paper back.
async function makeCatch() {
  find('.swap').click()
  await pointAt(530, 620, 40)
  for (let y = 620; y > 420; y -= 10) await pointAt(530, y, 1)
  await play(20)
  for (let y = 420; y <= 620; y += 10) await pointAt(530, y, 1)
  await play(20)
  find('.swap').click()
  await play(20)
}

let wasPrevented = null
addEventListener('keydown', event => setTimeout(() => wasPrevented = event.defaultPrevented), true)
"""


def try_key(page, layout, key, expected):
    """Holds a key, sees what it does, and sees that it does no more once it's up."""
    page.down(*key)
    expect(f"{layout}, holding {key}", page.run("changes()"), expected)
    page.up(*key)
    page.run("reset()")
    expect(f"{layout}, after {key}", page.run("changes()"), [])


def test_keys_that_have_moved(page):
    for layout, key, expected in [
        ("AZERTY", ("a", "Q"), ["left mitt"]),
        ("AZERTY", ("q", "A"), ["tilt up"]),
        ("Colemak", ("d", "G"), ["right mitt"]),
        ("Colemak", ("e", "K"), ["tilt down"]),
        ("Colemak", ("s", "D"), ["strength 90"]),
        ("Colemak", ("f", "E"), []),
        ("Russian", ("ф", "A"), ["left mitt"]),
        ("Russian", ("з", "P"), ["paper"]),
        ("Russian", ("ы", "S"), ["strength 90"]),
        ("Dvorak", (".", "E"), []),
        ("AZERTY", (",", "M"), []),
        ("AZERTY", ("m", "Semicolon"), ["sound off"]),
        ("QWERTY", ("a", "A", CTRL), []),
        ("AZERTY", ("a", "Q", CTRL), []),
        ("Russian", ("ф", "A", CTRL), []),
        ("Russian", ("a", "A", CTRL), []),
    ]:
        try_key(page, layout, key, expected)


# What the help says that each letter does, from a strength of 80%. F has a test of its own.
JOBS = {"a": "left mitt", "d": "right mitt", "q": "tilt up", "e": "tilt down", "p": "paper",
        "s": "strength 70", "w": "strength 90", "m": "sound off"}

PLACES = [*"QWERTYUIOP", "BracketLeft", *"ASDFGHJKL", "Semicolon", *"ZXCVBNM", "Comma", "Period"]

# What each layout types at those places.
LAYOUTS = {
    "QWERTY": "qwertyuiop[asdfghjkl;zxcvbnm,.",
    "AZERTY": "azertyuiop^qsdfghjklmwxcvbn,;:",
    "Colemak": "qwfpgjluy;[arstdhneiozxcvbkm,.",
    "Dvorak": "',.pyfgcrl/aoeuidhtns;qjkxbmwv",
    "Turkish F": "fgğıodrnhpquieaütkmlyjövcçzsb.",
    "Russian": "йцукенгшщзхфывапролджячсмитьбю",
    "Greek": ";ςερτυθιοπ[ασδφγηξκλ΄ζχψωβνμ,.",
    "Hindi": "ौैाीूबहगदजडोे्िुपरकतचॆंमनवलस,.",
}


def job_of(typed, place):
    """The rule in README.md."""
    is_letter = unicodedata.category(typed)[0] in "LM"
    is_latin = unicodedata.name(typed).startswith("LATIN")
    return JOBS.get(place.lower() if is_letter and not is_latin else typed.lower())


def test_every_key(page, layouts, change_case, modifiers):
    page.run("firstStrength = 80; reset()")
    for layout in layouts:
        for typed, place in zip(LAYOUTS[layout], PLACES, strict=True):
            key = (change_case(typed), place, modifiers)
            job = job_of(key[0], place)
            try_key(page, layout, key, [job] if job else [])


def test_keys_that_change_while_held(page):
    """Shift, Caps Lock or a change of layout may make a held key type something else."""
    for place, first, then, modifiers, job in [
        ("A", "a", "A", SHIFT, "left mitt"),
        ("A", "A", "a", 0, "left mitt"),
        ("Q", "a", "A", SHIFT, "left mitt"),
        ("D", "в", "В", SHIFT, "right mitt"),
        ("D", "ي", "]", SHIFT, "right mitt"),
        ("D", "в", "s", 0, "right mitt"),
        ("A", "a", "a", CTRL, "left mitt"),
    ]:
        what = f"{first} that turns into {then}"
        page.down(first, place)
        page.down(then, place, modifiers, is_repeat=True)
        expect(f"holding {what}", page.run("changes()"), [job])
        page.up(then, place, modifiers)
        page.run("reset()")
        expect(f"after {what}", page.run("changes()"), [])


def test_fresh_sheet(page):
    """F only shows on a sheet that's been used, so each key is tried on one."""
    def grip():
        return page.run("play(1).then(() => find('#paper-grip').textContent)")

    def press(*key):
        page.down(*key)
        page.up(*key)
        return grip()

    for layout, key in [("Colemak", ("f", "E")), ("Russian", ("а", "F")), ("QWERTY", ("F", "F"))]:
        page.run("makeCatch()")
        used = "+21% (1 catch)"
        expect("unavailable", page.run("find('.fresh').ariaDisabled"), "false")
        expect("Colemak's t, at F's place", press("t", "F"), used)
        expect(f"{layout}, Ctrl with {key}", press(*key, CTRL), used)
        expect(f"{layout}, Ctrl with {key} kept from the browser", page.run("wasPrevented"), False)

        # With the focus nowhere, the help's dialog doesn't stop the key.
        press("?", "Slash", SHIFT)
        expect(f"{layout}, {key} in the help", press(*key), used)
        page.run("document.activeElement.blur()")
        expect(f"{layout}, {key} behind the help", press(*key), used)
        page.run("find('dialog .primary').click()")
        expect("the sheet, once the help is closed", grip(), used)
        expect(f"{layout}, {key}", press(*key), "+0% (0 catches)")


def main():
    with open_page(HELPERS) as page:
        test_keys_that_have_moved(page)
        test_keys_that_change_while_held(page)

        # The letters work with the focus nowhere, on the stall and on a slider. Capitals come from
        # Caps Lock, and then from Shift.
        test_every_key(page, LAYOUTS, str.lower, 0)
        page.run("find('#stall').focus()")
        test_every_key(page, ["QWERTY", "AZERTY", "Russian"], str.upper, 0)
        page.run("slider('Tilt').focus()")
        test_every_key(page, ["QWERTY", "Turkish F", "Greek"], str.upper, SHIFT)
        test_fresh_sheet(page)
    sys.exit("\n".join(failures) or None)


main()
