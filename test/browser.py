#!/usr/bin/env python3
"""Runs the built site in Chromium, for what a page test has no step to do or see."""
import fcntl
import functools
import http.server
import json
import os
import shutil
import subprocess
import tempfile
import threading
import time
import unittest

CHROMIUM = os.environ.get("CHROME_PATH") or shutil.which("chromium")

# This runs before the page does, and keeps what the tests can't otherwise reach.
SPY = """
window.pens = new Set();
const getContext = HTMLCanvasElement.prototype.getContext;
HTMLCanvasElement.prototype.getContext = function (...options) {
  const pen = getContext.apply(this, options);
  pens.add(pen);
  return pen;
};

// What a browser does to a canvas when it has lost its graphics memory and got it back.
window.wipe = pen => {
  pen.canvas.dispatchEvent(new Event("contextlost"));
  pen.reset();
  pen.canvas.dispatchEvent(new Event("contextrestored"));
};

// The page's sounds all go at the start of a two-second tape, in place of the speakers.
window.tape = new OfflineAudioContext(1, 2 * 44100, 44100);
window.AudioContext = function () { return tape; };
"""

# Opens the season that has been typed, and gives the time until its first frame.
OPEN_AND_TIME = """(async () => {
  const began = performance.now();
  document.querySelector("form").requestSubmit();
  await new Promise(requestAnimationFrame);
  return performance.now() - began;
})()"""


class QuietHandler(http.server.SimpleHTTPRequestHandler):
    def log_message(self, *_):
        pass


class Tab:
    """A new Chromium's one tab, driven by the DevTools protocol over a pair of pipes."""

    def __init__(self, profile):
        commands, self.commands = os.pipe()
        self.replies, replies = os.pipe()
        ends = [fcntl.fcntl(end, fcntl.F_DUPFD, 10) for end in (commands, replies)]
        flags = ["--headless", "--remote-debugging-pipe", f"--user-data-dir={profile}"]
        if os.geteuid() == 0:  # Chromium's own sandbox doesn't run as root.
            flags.append("--no-sandbox")
        self.process = subprocess.Popen(
            [CHROMIUM, *flags, "about:blank"],
            preexec_fn=lambda: (os.dup2(ends[0], 3), os.dup2(ends[1], 4)),
            close_fds=False,
            stderr=subprocess.DEVNULL,
        )
        for end in (commands, replies, *ends):
            os.close(end)
        self.unread, self.last_id, self.session = b"", 0, {}
        target = self.call("Target.createTarget", url="about:blank")
        self.session = self.call("Target.attachToTarget", flatten=True, **target)

    def call(self, method, **params):
        self.last_id += 1
        command = {"id": self.last_id, "method": method, "params": params, **self.session}
        os.write(self.commands, json.dumps(command).encode() + b"\0")
        while True:
            while b"\0" not in self.unread:
                chunk = os.read(self.replies, 1 << 20)
                assert chunk, "Chromium has gone"
                self.unread += chunk
            text, self.unread = self.unread.split(b"\0", 1)
            reply = json.loads(text)
            if reply.get("id") == self.last_id:
                assert "error" not in reply, reply
                return reply["result"]

    def run(self, script):
        reply = self.call(
            "Runtime.evaluate", expression=script, awaitPromise=True, returnByValue=True
        )
        assert "exceptionDetails" not in reply, reply
        return reply["result"].get("value")

    def wait_for(self, text):
        deadline = time.monotonic() + 60
        while text not in (self.run("document.body?.innerText") or ""):
            assert time.monotonic() < deadline, f"the page never showed {text!r}"
            time.sleep(0.05)

    def press(self, key):
        for step in ("keyDown", "keyUp"):
            self.call("Input.dispatchKeyEvent", type=step, key=key)

    def resize(self, width, height, pixel_ratio):
        self.call(
            "Emulation.setDeviceMetricsOverride",
            width=width, height=height, deviceScaleFactor=pixel_ratio, mobile=False,
        )

    def picture(self):
        """The canvas's pixels, a few frames from now."""
        for _ in range(3):
            self.run("new Promise(requestAnimationFrame)")
        return self.run("document.querySelector('canvas').toDataURL()")

    def loudest(self):
        """The peak of all the sounds so far, from 0 to 1."""
        return self.run(
            "tape.startRendering().then(it => it.getChannelData(0).reduce((a, b) => Math.max(a, b)))"
        )

    def close(self):
        # Chromium quits when its pipe closes.
        os.close(self.commands)
        self.process.wait()
        os.close(self.replies)


class InAHunt(unittest.TestCase):
    def setUp(self):
        handler = functools.partial(QuietHandler, directory=os.environ["SITE"])
        server = http.server.ThreadingHTTPServer(("127.0.0.1", 0), handler)
        self.addCleanup(server.server_close)
        profile = tempfile.mkdtemp()
        self.addCleanup(shutil.rmtree, profile, ignore_errors=True)
        self.tab = Tab(profile)
        self.addCleanup(self.tab.close)
        threading.Thread(target=server.serve_forever).start()
        self.addCleanup(server.shutdown)

        self.tab.call("Page.enable")
        self.tab.call("Page.addScriptToEvaluateOnNewDocument", source=SPY)
        self.tab.call("Page.navigate", url=f"http://127.0.0.1:{server.server_port}/")
        self.tab.wait_for("Start the hunt")
        self.tab.press(" ")
        self.tab.wait_for("Strike")

    def test_the_hunt_pauses_when_its_window_loses_the_focus(self):
        # A frame is a window of its own, and the page stays visible beside it.
        self.tab.run("document.body.appendChild(document.createElement('iframe')).focus()")
        self.tab.wait_for("Paused")

    def test_a_strike_is_heard(self):
        self.tab.press(" ")
        self.tab.wait_for("climbing")
        self.assertTrue(0.1 < self.tab.loudest() < 0.5)

    def test_a_muted_strike_is_silent(self):
        self.tab.press("m")
        self.tab.press(" ")
        self.tab.wait_for("climbing")
        self.assertEqual(self.tab.loudest(), 0)

    def test_a_season_opens_within_half_a_second(self):
        # Season 268 takes three attempts at its first cave, and no season takes more.
        for number in (268, 42):
            self.tab.run("document.querySelector('input').focus()")
            self.tab.call("Input.insertText", text=str(number))
            milliseconds = self.tab.run(OPEN_AND_TIME)
            self.assertIn(f"Season {number}", self.tab.run("document.body.innerText"))
            self.assertLess(milliseconds, 500)

    def test_the_picture_comes_back_after_the_browser_wipes_any_canvas(self):
        self.tab.press("p")
        self.tab.wait_for("Paused")

        # On the second screen, the canvas has one pixel for each of the world's units.
        for screen in [(390, 700, 2), (600, 900, 2), (1600, 1100, 1)]:
            self.tab.resize(*screen)
            before = self.tab.picture()
            each_alone = [f"[[...pens][{i}]]" for i in range(self.tab.run("pens.size"))]
            for wiped in [*each_alone, "pens"]:
                with self.subTest(screen=screen, wiped=wiped):
                    self.tab.run(f"{wiped}.forEach(wipe)")
                    self.assertTrue(self.tab.picture() == before, "the picture has changed")


if CHROMIUM:
    unittest.main()
else:
    with open(os.environ["SKIP_FILE"], "w") as reason:
        reason.write("There's no Chromium.")
