"""Drives the built site in Chromium, for the scripts beside this file."""
import fcntl
import functools
import http.server
import json
import os
import shutil
import subprocess
import tempfile
import threading
import time
import unittest

CHROMIUM = os.environ.get("CHROME_PATH") or shutil.which("chromium")

# The page gets a frame only when a test asks, so that a slow machine plays the same hunt.
FRAMES_BY_HAND = """
{
  let now = 0, waiting = [];
  window.painted = (ask => () => new Promise(done => ask(() => ask(done))))(requestAnimationFrame);
  window.requestAnimationFrame = callback => waiting.push(callback);
  window.passFrames = async count => {
    for (let i = 0; i < count; i++) {
      now += 100;
      for (const callback of waiting.splice(0)) callback(now);
      await scheduler.yield();
    }
  };
}
"""


class QuietHandler(http.server.SimpleHTTPRequestHandler):
    def log_message(self, *_):
        pass


class Tab:
    """A new Chromium's one tab, driven by the DevTools protocol over a pair of pipes."""

    def __init__(self, profile, address):
        self.address = address
        commands, self.commands = os.pipe()
        self.replies, replies = os.pipe()
        ends = [fcntl.fcntl(end, fcntl.F_DUPFD, 10) for end in (commands, replies)]
        flags = ["--headless", "--remote-debugging-pipe", f"--user-data-dir={profile}"]
        if os.geteuid() == 0:  # Chromium's own sandbox doesn't run as root.
            flags.append("--no-sandbox")
        self.process = subprocess.Popen(
            [CHROMIUM, *flags, "about:blank"],
            preexec_fn=lambda: (os.dup2(ends[0], 3), os.dup2(ends[1], 4)),
            close_fds=False,
            stderr=subprocess.DEVNULL,
        )
        for end in (commands, replies, *ends):
            os.close(end)
        self.unread, self.last_id, self.session = b"", 0, {}
        target = self.call("Target.createTarget", url="about:blank")
        self.session = self.call("Target.attachToTarget", flatten=True, **target)
        self.call("Page.enable")

    def call(self, method, **params):
        self.last_id += 1
        command = {"id": self.last_id, "method": method, "params": params, **self.session}
        os.write(self.commands, json.dumps(command).encode() + b"\0")
        while True:
            while b"\0" not in self.unread:
                chunk = os.read(self.replies, 1 << 20)
                assert chunk, "Chromium has gone"
                self.unread += chunk
            text, self.unread = self.unread.split(b"\0", 1)
            reply = json.loads(text)
            if reply.get("id") == self.last_id:
                assert "error" not in reply, reply
                return reply["result"]

    def run(self, script):
        reply = self.call(
            "Runtime.evaluate", expression=script, awaitPromise=True, returnByValue=True
        )
        assert "exceptionDetails" not in reply, reply
        return reply["result"].get("value")

    def run_before_each_page(self, script):
        self.call("Page.addScriptToEvaluateOnNewDocument", source=script)

    def load(self):
        self.run("document.body.remove()")  # So that the old page isn't taken for the new one.
        self.call("Page.navigate", url=self.address)
        self.wait_for("Start the hunt")

    def text(self):
        return self.run("document.body?.innerText") or ""

    def wait_for(self, text):
        deadline = time.monotonic() + 60
        while text not in self.text():
            assert time.monotonic() < deadline, f"the page never showed {text!r}"
            time.sleep(0.05)

    def press(self, key):
        for step in ("keyDown", "keyUp"):
            self.call("Input.dispatchKeyEvent", type=step, key=key)

    def resize(self, width, height, pixel_ratio):
        self.call(
            "Emulation.setDeviceMetricsOverride",
            width=width, height=height, deviceScaleFactor=pixel_ratio, mobile=False,
        )

    def box(self, selector):
        """Where an element is: its left, top, right, bottom, x, y, width and height."""
        return self.run(f"document.querySelector({selector!r}).getBoundingClientRect().toJSON()")

    def close(self):
        # Chromium quits when its pipe closes.
        os.close(self.commands)
        self.process.wait()
        os.close(self.replies)


class InChromium(unittest.TestCase):
    """Each test has a browser of its own, with nothing stored."""

    def setUp(self):
        handler = functools.partial(QuietHandler, directory=os.environ["SITE"])
        server = http.server.ThreadingHTTPServer(("127.0.0.1", 0), handler)
        self.addCleanup(server.server_close)
        profile = tempfile.mkdtemp()
        self.addCleanup(shutil.rmtree, profile, ignore_errors=True)
        self.tab = Tab(profile, f"http://127.0.0.1:{server.server_port}/")
        self.addCleanup(self.tab.close)
        threading.Thread(target=server.serve_forever).start()
        self.addCleanup(server.shutdown)


class FrameByFrame(InChromium):
    """The game stands still until `wait` is called."""

    def setUp(self):
        super().setUp()
        self.tab.run_before_each_page(FRAMES_BY_HAND)
        self.tab.load()

    def wait(self, frames):
        """Lets the game run, at ten frames a second."""
        self.tab.run(f"passFrames({frames})")

    def come_back(self, **saved):
        """Opens the page as someone would whose earlier visits saved just these values."""
        self.tab.run("localStorage.clear()")
        for key, value in saved.items():
            self.tab.run(f"localStorage[{key!r}] = {json.dumps(value)!r}")
        self.tab.load()
        self.wait(2)

    def come_back_to(self, season, night, bats):
        self.come_back(runs={"runs": [{"season": season, "night": night, "bats": bats}]})

    def texts(self, selector):
        return self.tab.run(f"[...document.querySelectorAll({selector!r})].map(it => it.textContent)")

    def lose(self, night=5):
        self.come_back_to(season=42, night=night, bats=300)
        self.tab.press(" ")
        while not self.texts(".banner"):
            self.wait(10)

    def win_the_feint(self, idle_frames=0):
        self.come_back()
        self.tab.press(" ")
        self.wait(idle_frames)
        while not self.texts(".banner"):
            if self.texts("#the-button")[0].startswith(("Feint!", "Now!")):
                self.tab.press(" ")
            self.wait(1)
        self.assertEqual(self.texts(".banner h2"), ["Every snake is fed"])

    def win_a_season(self):
        self.come_back_to(season=7, night=10, bats=1315)
        self.tab.press(" ")
        for frames in (25, 15, 9, 15, 14, 36):
            self.wait(frames)
            self.tab.press(" ")
        self.wait(3)
        self.assertEqual(self.texts(".banner h2"), ["The season is complete"])


def main():
    if CHROMIUM:
        unittest.main()
    else:
        with open(os.environ["SKIP_FILE"], "w") as reason:
            reason.write("There's no Chromium.")
