#!/usr/bin/env python3
"""Runs the built site in Chromium, for what a page test has no step to do or see."""
from chromium import InChromium, main
from player import Player

# This runs before the page does, and keeps what the tests can't otherwise reach.
SPY = """
window.pens = new Set();
const getContext = HTMLCanvasElement.prototype.getContext;
HTMLCanvasElement.prototype.getContext = function (...options) {
  const pen = getContext.apply(this, options);
  pens.add(pen);
  return pen;
};

// What a browser does to a canvas when it has lost its graphics memory and got it back.
window.wipe = pen => {
  pen.canvas.dispatchEvent(new Event("contextlost"));
  pen.reset();
  pen.canvas.dispatchEvent(new Event("contextrestored"));
};

// The page's sounds all go at the start of a two-second tape, in place of the speakers.
window.tape = new OfflineAudioContext(1, 2 * 44100, 44100);
window.AudioContext = function () { return tape; };
"""

# Opens the season that has been typed, and gives the time until its first frame.
OPEN_AND_TIME = """(async () => {
  const began = performance.now();
  document.querySelector("form").requestSubmit();
  await new Promise(requestAnimationFrame);
  return performance.now() - began;
})()"""


class InAHunt(InChromium):
    def setUp(self):
        super().setUp()
        self.tab.run_before_each_page(SPY)
        self.tab.load(until="Start the hunt")
        self.tab.press(" ")
        self.tab.wait_for("Strike")

    def picture(self):
        """The canvas's pixels, a few frames from now."""
        for _ in range(3):
            self.tab.run("new Promise(requestAnimationFrame)")
        return self.tab.run("document.querySelector('canvas').toDataURL()")

    def loudest(self):
        """The peak of all the sounds so far, from 0 to 1."""
        return self.tab.run(
            "tape.startRendering().then(it => it.getChannelData(0).reduce((a, b) => Math.max(a, b)))"
        )

    def test_the_hunt_pauses_when_its_window_loses_the_focus(self):
        # A frame is a window of its own, and the page stays visible beside it.
        self.tab.run("document.body.appendChild(document.createElement('iframe')).focus()")
        self.tab.wait_for("Paused")

    def test_a_strike_is_heard(self):
        self.tab.press(" ")
        self.tab.wait_for("climbing")
        self.assertTrue(0.1 < self.loudest() < 0.5)

    def test_a_muted_strike_is_silent(self):
        self.tab.press("m")
        self.tab.press(" ")
        self.tab.wait_for("climbing")
        self.assertEqual(self.loudest(), 0)

    def test_a_season_opens_within_half_a_second(self):
        # Season 268 takes three attempts at its first cave, and no season takes more.
        for number in (268, 42):
            self.tab.run("document.querySelector('input').focus()")
            self.tab.call("Input.insertText", text=str(number))
            milliseconds = self.tab.run(OPEN_AND_TIME)
            self.assertIn(f"Season {number}", self.tab.run("document.body.innerText"))
            self.assertLess(milliseconds, 500)

    def test_the_picture_comes_back_after_the_browser_wipes_any_canvas(self):
        self.tab.press("p")
        self.tab.wait_for("Paused")

        # On the second screen, the canvas has one pixel for each of the world's units.
        for screen in [(390, 700, 2), (600, 900, 2), (1600, 1100, 1)]:
            self.tab.resize(*screen)
            before = self.picture()
            each_alone = [f"[[...pens][{i}]]" for i in range(self.tab.run("pens.size"))]
            for wiped in [*each_alone, "pens"]:
                with self.subTest(screen=screen, wiped=wiped):
                    self.tab.run(f"{wiped}.forEach(wipe)")
                    self.assertTrue(self.picture() == before, "the picture has changed")


class WithAWaitingRun(Player):
    def test_its_night_can_be_played_if_the_browser_will_neither_save_nor_remove(self):
        self.come_back_to(season=42, night=2, bats=934)
        self.tab.run(
            "Storage.prototype.setItem = Storage.prototype.removeItem ="
            " () => { throw new DOMException('refused', 'SecurityError') }"
        )
        self.tab.press(" ")
        shown = self.tab.texts(".lesson h2, .inside b")
        self.assertEqual(shown, ["904", "Season 42 Night 2 of 10"])


main()
