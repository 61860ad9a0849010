"""Opens the built page in Chromium, for the scripts beside this.

Frames come only when they're asked for, so a slow machine gets the same answers.
"""
import contextlib
import functools
import http.server
import json
import os
import shutil
import signal
import subprocess
import sys
import tempfile
import threading

# Each frame is a twentieth of a second.
FRAMES = """
const waiting = new Map()
let lastId = 0, now = 0
requestAnimationFrame = callback => (waiting.set(++lastId, callback), lastId)
cancelAnimationFrame = id => waiting.delete(id)

const settle = () => new Promise(done => setTimeout(done))
const find = selector => document.querySelector(selector)

async function play(frames) {
  for (let frame = 0; frame < frames; frame++) {
    const due = [...waiting.values()]
    waiting.clear()
    now += 50
    due.forEach(callback => callback(now))
    await settle()
  }
}
"""


class Page:
    """One tab, driven by the DevTools protocol over a pair of pipes."""

    def __init__(self, commands, replies, address, helpers):
        self.commands, self.replies = commands, replies
        self.unread, self.session, self.last_id = b"", {}, 0
        tab = self.call("Target.createTarget", url="about:blank")
        self.session = self.call("Target.attachToTarget", targetId=tab["targetId"], flatten=True)
        self.call("Page.enable")
        self.call("Page.addScriptToEvaluateOnNewDocument", source=FRAMES + helpers)
        self.call("Page.navigate", url=address)
        while not self.run("!!document.querySelector('#stall') && waiting.size > 0"):
            pass
        self.run("play(20)")

    def call(self, method, **params):
        self.last_id += 1
        message = {"id": self.last_id, "method": method, "params": params, **self.session}
        self.commands.write(json.dumps(message).encode() + b"\0")
        while True:
            while b"\0" not in self.unread:
                self.unread += self.replies.read(65536) or sys.exit("Chromium has gone")
            text, self.unread = self.unread.split(b"\0", 1)
            reply = json.loads(text)
            if reply.get("id") == self.last_id:
                return reply["result"] if "result" in reply else sys.exit(f"{method}: {reply}")

    def run(self, code):
        reply = self.call("Runtime.evaluate", expression=code, awaitPromise=True, returnByValue=True)
        return sys.exit(reply) if "exceptionDetails" in reply else reply["result"].get("value")

    def resize(self, width, height):
        self.call("Emulation.setDeviceMetricsOverride", width=width, height=height,
                  deviceScaleFactor=1, mobile=False)

    def key(self, kind, typed, place, modifiers=0, is_repeat=False):
        code = f"Key{place}" if len(place) == 1 else place
        self.call("Input.dispatchKeyEvent", type=kind, key=typed, code=code, modifiers=modifiers,
                  autoRepeat=is_repeat)

    def down(self, *key, **options):
        self.key("rawKeyDown", *key, **options)

    def up(self, *key):
        self.key("keyUp", *key)


class QuietHandler(http.server.SimpleHTTPRequestHandler):
    def log_message(self, *_):
        pass


@contextlib.contextmanager
def open_page(helpers):
    """`helpers` runs in the page, before its own script."""
    signal.signal(signal.SIGALRM, lambda *_: sys.exit("The page has stopped answering."))
    signal.alarm(300)
    handler = functools.partial(QuietHandler, directory=os.environ["SITE"])
    server = http.server.ThreadingHTTPServer(("127.0.0.1", 0), handler)
    threading.Thread(target=server.serve_forever, daemon=True).start()
    names = [os.environ.get("CHROME"), os.environ.get("CHROME_PATH"), "chromium", "google-chrome"]
    chromium = next(filter(None, (name and shutil.which(name) for name in names)), None)
    with tempfile.TemporaryDirectory(ignore_cleanup_errors=True) as profile:
        flags = ["--headless", "--remote-debugging-pipe", "--window-size=1280,800", "--mute-audio",
                 "--disable-gpu", "--disable-background-networking", f"--user-data-dir={profile}"]
        if os.environ.get("STET_NO_BROWSER_SANDBOX"):
            flags.append("--no-sandbox")

        # Chromium reads its commands from descriptor 3, and answers on 4.
        launch = ["sh", "-c", 'exec "$@" 3<&0 4>&1 </dev/null >/dev/null 2>&1', "sh"]
        with subprocess.Popen(launch + [chromium or sys.exit("This needs Chromium.")] + flags,
                              stdin=subprocess.PIPE, stdout=subprocess.PIPE, bufsize=0) as browser:
            try:
                address = f"http://127.0.0.1:{server.server_port}/"
                yield Page(browser.stdin, browser.stdout, address, helpers)
            finally:
                browser.terminate()


failures = []


def expect(what, seen, expected):
    if seen != expected:
        failures.append(f"{what}: expected {expected}, but got {seen}")
