"""Serves the built site and drives Chromium. Playing the game is left to player.py."""
import fcntl
import functools
import http.server
import json
import os
import shutil
import subprocess
import tempfile
import threading
import time
import unittest

CHROMIUM = os.environ.get("CHROME_PATH") or shutil.which("chromium")


class QuietHandler(http.server.SimpleHTTPRequestHandler):
    def log_message(self, *_):
        pass


class Tab:
    """A new Chromium's one tab, driven by the DevTools protocol over a pair of pipes."""

    def __init__(self, profile, address, pixel_ratio):
        self.address = address
        commands, self.commands = os.pipe()
        self.replies, replies = os.pipe()
        ends = [fcntl.fcntl(end, fcntl.F_DUPFD, 10) for end in (commands, replies)]
        flags = ["--headless", "--remote-debugging-pipe", f"--user-data-dir={profile}"]
        flags.append(f"--force-device-scale-factor={pixel_ratio}")
        if os.geteuid() == 0:  # Chromium's own sandbox doesn't run as root.
            flags.append("--no-sandbox")
        self.process = subprocess.Popen(
            [CHROMIUM, *flags, "about:blank"],
            preexec_fn=lambda: (os.dup2(ends[0], 3), os.dup2(ends[1], 4)),
            close_fds=False,
            stderr=subprocess.DEVNULL,
        )
        for end in (commands, replies, *ends):
            os.close(end)
        self.unread, self.last_id, self.session = b"", 0, {}
        target = self.call("Target.createTarget", url="about:blank")
        self.session = self.call("Target.attachToTarget", flatten=True, **target)
        self.call("Page.enable")

    def call(self, method, **params):
        self.last_id += 1
        command = {"id": self.last_id, "method": method, "params": params, **self.session}
        os.write(self.commands, json.dumps(command).encode() + b"\0")
        while True:
            while b"\0" not in self.unread:
                chunk = os.read(self.replies, 1 << 20)
                assert chunk, "Chromium has gone"
                self.unread += chunk
            text, self.unread = self.unread.split(b"\0", 1)
            reply = json.loads(text)
            if reply.get("id") == self.last_id:
                assert "error" not in reply, reply
                return reply["result"]

    def run(self, script):
        reply = self.call(
            "Runtime.evaluate", expression=script, awaitPromise=True, returnByValue=True
        )
        assert "exceptionDetails" not in reply, reply
        return reply["result"].get("value")

    def run_before_each_page(self, script):
        self.call("Page.addScriptToEvaluateOnNewDocument", source=script)

    def load(self, until):
        """Opens the page afresh, and waits until it shows that text."""
        self.run("document.body.remove()")  # So that the old page isn't taken for the new one.
        self.call("Page.navigate", url=self.address)
        self.wait_for(until)

    def text(self):
        return self.run("document.body?.innerText") or ""

    def texts(self, selector):
        return self.run(f"[...document.querySelectorAll({selector!r})].map(it => it.textContent)")

    def wait_for(self, text):
        deadline = time.monotonic() + 60
        while text not in self.text():
            assert time.monotonic() < deadline, f"the page never showed {text!r}"
            time.sleep(0.05)

    def press(self, key):
        for step in ("keyDown", "keyUp"):
            self.call("Input.dispatchKeyEvent", type=step, key=key)

    def resize(self, width, height, pixel_ratio):
        self.call(
            "Emulation.setDeviceMetricsOverride",
            width=width, height=height, deviceScaleFactor=pixel_ratio, mobile=False,
        )

    def box(self, selector):
        """Where an element is: its left, top, right, bottom, x, y, width and height."""
        return self.run(f"document.querySelector({selector!r}).getBoundingClientRect().toJSON()")

    def close(self):
        # Chromium quits when its pipe closes.
        os.close(self.commands)
        self.process.wait()
        os.close(self.replies)


class InChromium(unittest.TestCase):
    """Each test has a browser of its own, with nothing stored."""

    # The screen's own pixel ratio. If `resize` emulates another, a screenshot can move the pointer.
    pixel_ratio = 1

    def setUp(self):
        handler = functools.partial(QuietHandler, directory=os.environ["SITE"])
        server = http.server.ThreadingHTTPServer(("127.0.0.1", 0), handler)
        self.addCleanup(server.server_close)
        profile = tempfile.mkdtemp()
        self.addCleanup(shutil.rmtree, profile, ignore_errors=True)
        self.tab = Tab(profile, f"http://127.0.0.1:{server.server_port}/", self.pixel_ratio)
        self.addCleanup(self.tab.close)
        threading.Thread(target=server.serve_forever).start()
        self.addCleanup(server.shutdown)


def main():
    if CHROMIUM:
        unittest.main()
    else:
        with open(os.environ["SKIP_FILE"], "w") as reason:
            reason.write("There's no Chromium.")
