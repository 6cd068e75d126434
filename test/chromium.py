"""Drives the built page in a real Chromium, for what a page test can't do.

A page test has no pen, no slow window and no graphics process to crash.
"""
import contextlib
import fcntl
import functools
import http.server
import json
import os
import shutil
import subprocess
import tempfile
import threading
import time

PATIENCE = 30  # Seconds, which is enough for a throttled window on a busy machine.


class QuietHandler(http.server.SimpleHTTPRequestHandler):
    def log_message(self, *_):
        pass


@contextlib.contextmanager
def browser():
    """Serves the site on the loopback address, and starts a Chromium with a new profile."""
    handler = functools.partial(QuietHandler, directory=os.environ["SITE"])
    server = http.server.ThreadingHTTPServer(("127.0.0.1", 0), handler)
    threading.Thread(target=server.serve_forever, daemon=True).start()
    with tempfile.TemporaryDirectory(ignore_cleanup_errors=True) as profile:
        chromium = Browser(profile, f"http://127.0.0.1:{server.server_port}")
        try:
            yield chromium
        finally:
            chromium.process.terminate()
            chromium.process.wait()


class Browser:
    def __init__(self, profile, origin):
        self.origin, self.last_id, self.unread = origin, 0, b""
        (its_input, self.commands), (self.replies, its_output) = os.pipe(), os.pipe()

        # Chromium takes the DevTools protocol on descriptors 3 and 4.
        def connect():
            for number, end in enumerate([fcntl.fcntl(end, fcntl.F_DUPFD, 10) for end in (its_input, its_output)]):
                os.dup2(end, 3 + number)

        program = os.environ.get("CHROME_PATH") or shutil.which("chromium") or "google-chrome"
        flags = ["--headless", "--remote-debugging-pipe", f"--user-data-dir={profile}"]
        flags.append("--blink-settings=primaryHoverType=2,availableHoverTypes=2")  # It has a mouse.
        if os.geteuid() == 0:
            flags.append("--no-sandbox")  # It won't start as root otherwise.
        self.process = subprocess.Popen(
            [program, *flags], preexec_fn=connect, close_fds=False, stderr=subprocess.DEVNULL
        )
        os.close(its_input)
        os.close(its_output)

    def send(self, method, session=None, **params):
        self.last_id += 1
        command = {"id": self.last_id, "method": method, "params": params}
        if session:
            command["sessionId"] = session
        os.write(self.commands, json.dumps(command).encode() + b"\0")
        while True:
            while b"\0" not in self.unread:
                more = os.read(self.replies, 1 << 16)
                assert more, "Chromium has stopped"
                self.unread += more
            line, self.unread = self.unread.split(b"\0", 1)
            reply = json.loads(line)
            if reply.get("id") == self.last_id:
                assert "error" not in reply, reply
                return reply["result"]


class Window:
    """A window of its own, at the page."""

    def __init__(self, browser, reduced_motion=True):
        self.browser = browser
        self.target = browser.send("Target.createTarget", url="about:blank", newWindow=True)["targetId"]
        self.session = browser.send("Target.attachToTarget", targetId=self.target, flatten=True)["sessionId"]
        self.send("Emulation.setDeviceMetricsOverride", width=1280, height=800, deviceScaleFactor=1, mobile=False)
        motion = {"name": "prefers-reduced-motion", "value": "reduce" if reduced_motion else "no-preference"}
        self.send("Emulation.setEmulatedMedia", features=[motion])
        self.load()

    def send(self, method, **params):
        return self.browser.send(method, self.session, **params)

    def run(self, script):
        reply = self.send("Runtime.evaluate", expression=script, returnByValue=True, awaitPromise=True)
        assert "exceptionDetails" not in reply, reply
        return reply["result"].get("value")

    def load(self):
        self.send("Page.navigate", url=self.browser.origin)
        expect(lambda: self.run("document.querySelector('canvas')?.width > 300"), True)

    def start(self, computer=None):
        """Starts afresh in Kitum."""
        record = json.dumps({"setup": {"site": "kitum", "seed": 0, "computer": computer}, "moves": []})
        self.run(f"localStorage.clear(); localStorage['salt-cave'] = {json.dumps(record)}")
        self.load()

    def close(self):
        self.browser.send("Target.closeTarget", targetId=self.target)

    def text(self, selector):
        return self.run(f"[...document.querySelectorAll('{selector}')].map(it => it.innerText).join(' | ')")

    def score(self):
        return self.text("#fed-ochre, #fed-slate, #round")

    def place(self, tile):
        """Where the middle of a tile such as "F5" is in the window."""
        box = self.run("document.querySelector('canvas').getBoundingClientRect().toJSON()")
        scale = box["width"] / 1300
        column, row = ord(tile[0]) - ord("A") + 1, int(tile[1:])
        return {"x": box["x"] + column * 100 * scale, "y": box["y"] + (row * 100 + 10) * scale}

    def point(self, tile, pointer="mouse"):
        self.send("Input.dispatchMouseEvent", type="mouseMoved", pointerType=pointer, **self.place(tile))

    def press(self, tile, pointer="mouse", count=1):
        at = self.place(tile)
        for kind in ["mousePressed", "mouseReleased"]:
            self.send("Input.dispatchMouseEvent", type=kind, pointerType=pointer, button="left", clickCount=count, **at)

    def key(self, key):
        for kind in ["keyDown", "keyUp"]:
            self.send("Input.dispatchKeyEvent", type=kind, key=key)


def expect(look, wanted, within=PATIENCE):
    """Waits until `look()` gives what's wanted."""
    deadline = time.monotonic() + within
    while (seen := look()) != wanted:
        assert time.monotonic() < deadline, f"wanted {wanted!r}, but saw {seen!r}"
        time.sleep(0.005)
