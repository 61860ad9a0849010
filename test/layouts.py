#!/usr/bin/env python3
"""Plays the built page in Chromium, on keyboards that aren't QWERTY.

A page test can't do that, since its keyboard is always QWERTY and has no Caps Lock. Here each key
is given by its place and by what it types. Frames come only when they're asked for, so a slow
machine gets the same answers.
"""
import contextlib
import functools
import http.server
import json
import os
import shutil
import signal
import subprocess
import sys
import tempfile
import threading
import unicodedata

CTRL, SHIFT = 2, 8

# This runs in the page, before its own script.
HELPERS = """
const waiting = new Map()
let lastId = 0, now = 0, firstStrength = 100
requestAnimationFrame = callback => (waiting.set(++lastId, callback), lastId)
cancelAnimationFrame = id => waiting.delete(id)

const settle = () => new Promise(done => setTimeout(done))
const find = selector => document.querySelector(selector)
const slider = label => find(`input[aria-label=${label}]`)
const soundIsOff = () => find('[aria-label="Turn the sound on"]') != null
const hasPaper = () => find('.swap').textContent.includes('Give')

async function play(frames) {
  for (let frame = 0; frame < frames; frame++) {
    const due = [...waiting.values()]
    waiting.clear()
    now += 50
    due.forEach(callback => callback(now))
    await settle()
  }
}

function slide(label, value) {
  slider(label).value = value
  for (const type of ['input', 'change']) {
    slider(label).dispatchEvent(new Event(type, { bubbles: true }))
  }
}

// Empty hands are drawn at these points only while they're fists, as in app.tests.
function isPainted(x, y) {
  const stall = find('#stall'), scale = stall.width / 1400
  return stall.getContext('2d').getImageData(x * scale, y * scale, 1, 1).data[3] == 255
}

async function changes() {
  await play(2)
  if (find('dialog')) return ['help']
  const [strength, tilt] = [...document.querySelectorAll('.toolbar b')]
    .map(figure => parseInt(figure.textContent))
  const seen = {
    'left mitt': !hasPaper() && isPainted(410, 395),
    'right mitt': !hasPaper() && isPainted(530, 395),
    'tilt up': tilt > 0,
    'tilt down': tilt < 0,
    'paper': hasPaper(),
    [`strength ${strength}`]: strength != firstStrength,
    'sound off': soundIsOff(),
  }
  return Object.keys(seen).filter(name => seen[name])
}

// Puts the controls back as they were at first, but leaves the keys alone.
async function reset() {
  find('dialog .primary')?.click()
  if (soundIsOff()) find('[aria-label="Turn the sound on"]').click()
  const hadPaper = hasPaper()
  if (hadPaper) find('.swap').click()
  await settle()
  slide('Tilt', 0)
  slide('Strength', firstStrength)
  await play(hadPaper ? 10 : 1)
}
"""


class Page:
    """One tab, driven by the DevTools protocol over a pair of pipes."""

    def __init__(self, commands, replies, address):
        self.commands, self.replies = commands, replies
        self.unread, self.session, self.last_id = b"", {}, 0
        tab = self.call("Target.createTarget", url="about:blank")
        self.session = self.call("Target.attachToTarget", targetId=tab["targetId"], flatten=True)
        self.call("Page.enable")
        self.call("Page.addScriptToEvaluateOnNewDocument", source=HELPERS)
        self.call("Page.navigate", url=address)
        while not self.run("!!document.querySelector('#stall') && waiting.size > 0"):
            pass
        self.run("play(20)")

    def call(self, method, **params):
        self.last_id += 1
        message = {"id": self.last_id, "method": method, "params": params, **self.session}
        self.commands.write(json.dumps(message).encode() + b"\0")
        while True:
            while b"\0" not in self.unread:
                self.unread += self.replies.read(65536) or sys.exit("Chromium has gone")
            text, self.unread = self.unread.split(b"\0", 1)
            reply = json.loads(text)
            if reply.get("id") == self.last_id:
                return reply["result"] if "result" in reply else sys.exit(f"{method}: {reply}")

    def run(self, code):
        reply = self.call("Runtime.evaluate", expression=code, awaitPromise=True, returnByValue=True)
        return sys.exit(reply) if "exceptionDetails" in reply else reply["result"].get("value")

    def key(self, kind, typed, place, modifiers=0, is_repeat=False):
        code = f"Key{place}" if len(place) == 1 else place
        self.call("Input.dispatchKeyEvent", type=kind, key=typed, code=code, modifiers=modifiers,
                  autoRepeat=is_repeat)

    def down(self, *key, **options):
        self.key("rawKeyDown", *key, **options)

    def up(self, *key):
        self.key("keyUp", *key)

    def changes(self):
        """Plays a tenth of a second, and names all that isn't as it was at first."""
        return self.run("changes()")

    def reset(self):
        self.run("reset()")


class QuietHandler(http.server.SimpleHTTPRequestHandler):
    def log_message(self, *_):
        pass


@contextlib.contextmanager
def open_page():
    handler = functools.partial(QuietHandler, directory=os.environ["SITE"])
    server = http.server.ThreadingHTTPServer(("127.0.0.1", 0), handler)
    threading.Thread(target=server.serve_forever, daemon=True).start()
    names = [os.environ.get("CHROME"), os.environ.get("CHROME_PATH"), "chromium", "google-chrome"]
    chromium = next(filter(None, (name and shutil.which(name) for name in names)), None)
    with tempfile.TemporaryDirectory(ignore_cleanup_errors=True) as profile:
        flags = ["--headless", "--remote-debugging-pipe", "--window-size=1280,800", "--mute-audio",
                 "--disable-gpu", "--disable-background-networking", f"--user-data-dir={profile}"]
        if os.environ.get("STET_NO_BROWSER_SANDBOX"):
            flags.append("--no-sandbox")

        # Chromium reads its commands from descriptor 3, and answers on 4.
        launch = ["sh", "-c", 'exec "$@" 3<&0 4>&1 </dev/null >/dev/null 2>&1', "sh"]
        with subprocess.Popen(launch + [chromium or sys.exit("This needs Chromium.")] + flags,
                              stdin=subprocess.PIPE, stdout=subprocess.PIPE, bufsize=0) as browser:
            try:
                yield Page(browser.stdin, browser.stdout, f"http://127.0.0.1:{server.server_port}/")
            finally:
                browser.terminate()


failures = []


def expect(what, seen, expected):
    if seen != expected:
        failures.append(f"{what}: expected {expected}, but got {seen}")


def try_key(page, layout, key, expected):
    """Holds a key, sees what it does, and sees that it does no more once it's up."""
    page.down(*key)
    expect(f"{layout}, holding {key}", page.changes(), expected)
    page.up(*key)
    page.reset()
    expect(f"{layout}, after {key}", page.changes(), [])


def test_keys_that_have_moved(page):
    for layout, key, expected in [
        ("AZERTY", ("a", "Q"), ["left mitt"]),
        ("AZERTY", ("q", "A"), ["tilt up"]),
        ("Colemak", ("d", "G"), ["right mitt"]),
        ("Colemak", ("e", "K"), ["tilt down"]),
        ("Colemak", ("s", "D"), ["strength 90"]),
        ("Colemak", ("f", "E"), []),
        ("Russian", ("ф", "A"), ["left mitt"]),
        ("Russian", ("з", "P"), ["paper"]),
        ("Russian", ("ы", "S"), ["strength 90"]),
        ("Dvorak", (".", "E"), []),
        ("AZERTY", (",", "M"), []),
        ("AZERTY", ("m", "Semicolon"), ["sound off"]),
        ("QWERTY", ("a", "A", CTRL), []),
        ("AZERTY", ("a", "Q", CTRL), []),
        ("Russian", ("ф", "A", CTRL), []),
        ("Russian", ("a", "A", CTRL), []),
    ]:
        try_key(page, layout, key, expected)


# What the help says that each letter does, from a strength of 80%.
JOBS = {"a": "left mitt", "d": "right mitt", "q": "tilt up", "e": "tilt down", "p": "paper",
        "s": "strength 70", "w": "strength 90", "m": "sound off"}

PLACES = [*"QWERTYUIOP", "BracketLeft", *"ASDFGHJKL", "Semicolon", *"ZXCVBNM", "Comma", "Period"]

# What each layout types at those places.
LAYOUTS = {
    "QWERTY": "qwertyuiop[asdfghjkl;zxcvbnm,.",
    "AZERTY": "azertyuiop^qsdfghjklmwxcvbn,;:",
    "Colemak": "qwfpgjluy;[arstdhneiozxcvbkm,.",
    "Dvorak": "',.pyfgcrl/aoeuidhtns;qjkxbmwv",
    "Turkish F": "fgğıodrnhpquieaütkmlyjövcçzsb.",
    "Russian": "йцукенгшщзхфывапролджячсмитьбю",
    "Greek": ";ςερτυθιοπ[ασδφγηξκλ΄ζχψωβνμ,.",
    "Hindi": "ौैाीूबहगदजडोे्िुपरकतचॆंमनवलस,.",
}


def job_of(typed, place):
    """The rule in README.md."""
    is_letter = unicodedata.category(typed)[0] in "LM"
    is_latin = unicodedata.name(typed).startswith("LATIN")
    return JOBS.get(place.lower() if is_letter and not is_latin else typed.lower())


def test_every_key(page, layouts, change_case, modifiers):
    page.run("firstStrength = 80; reset()")
    for layout in layouts:
        for typed, place in zip(LAYOUTS[layout], PLACES, strict=True):
            key = (change_case(typed), place, modifiers)
            job = job_of(key[0], place)
            try_key(page, layout, key, [job] if job else [])


def test_keys_that_change_while_held(page):
    """Shift, Caps Lock or a change of layout may make a held key type something else."""
    for place, first, then, modifiers, job in [
        ("A", "a", "A", SHIFT, "left mitt"),
        ("A", "A", "a", 0, "left mitt"),
        ("Q", "a", "A", SHIFT, "left mitt"),
        ("D", "в", "В", SHIFT, "right mitt"),
        ("D", "ي", "]", SHIFT, "right mitt"),
        ("D", "в", "s", 0, "right mitt"),
        ("A", "a", "a", CTRL, "left mitt"),
    ]:
        what = f"{first} that turns into {then}"
        page.down(first, place)
        page.down(then, place, modifiers, is_repeat=True)
        expect(f"holding {what}", page.changes(), [job])
        page.up(then, place, modifiers)
        page.reset()
        expect(f"after {what}", page.changes(), [])


def main():
    signal.signal(signal.SIGALRM, lambda *_: sys.exit("The page has stopped answering."))
    signal.alarm(300)
    with open_page() as page:
        test_keys_that_have_moved(page)
        test_keys_that_change_while_held(page)

        # The letters work with the focus nowhere, on the stall and on a slider. Capitals come from
        # Caps Lock, and then from Shift.
        test_every_key(page, LAYOUTS, str.lower, 0)
        page.run("find('#stall').focus()")
        test_every_key(page, ["QWERTY", "AZERTY", "Russian"], str.upper, 0)
        page.run("slider('Tilt').focus()")
        test_every_key(page, ["QWERTY", "Turkish F", "Greek"], str.upper, SHIFT)
    sys.exit("\n".join(failures) or None)


main()
