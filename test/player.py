"""Plays the game in Chromium, for the scripts beside this file."""
import json

from chromium import InChromium

# The page gets a frame only when a test asks, so that a slow machine plays the same hunt.
FRAMES_BY_HAND = """
{
  let now = 0, waiting = [];
  window.painted = (ask => () => new Promise(done => ask(() => ask(done))))(requestAnimationFrame);
  window.requestAnimationFrame = callback => waiting.push(callback);
  window.passFrames = async count => {
    for (let i = 0; i < count; i++) {
      now += 100;
      for (const callback of waiting.splice(0)) callback(now);
      await scheduler.yield();
    }
  };
}
"""

# The frames on which to press in season 7, night 10, so as to follow its demonstration: a feint,
# and then a bite for each of five snakes. frames_to_press in site/src/helpers.tests works them out.
WINNING_FRAMES = (25, 40, 49, 64, 78, 114)

# The jaws close a quarter of a second after a press.
LUNGE_FRAMES = 3


class Player(InChromium):
    """A test that plays frame by frame. The game stands still until `wait` is called."""

    def setUp(self):
        super().setUp()
        self.tab.run_before_each_page(FRAMES_BY_HAND)
        self.tab.load(until="Start the hunt")

    def wait(self, frames):
        """Lets the game run, at ten frames a second."""
        self.tab.run(f"passFrames({frames})")

    def come_back(self, **saved):
        """Opens the page as someone would whose earlier visits saved just these values."""
        self.tab.run("localStorage.clear()")
        for key, value in saved.items():
            self.tab.run(f"localStorage[{key!r}] = {json.dumps(value)!r}")
        self.tab.load(until="Start the hunt")
        self.wait(2)

    def come_back_to(self, season, night, bats):
        run, empty = {"season": season, "night": night, "bats": bats}, {"runs": []}
        self.come_back(**{"runs": empty, "runs/witness": empty, "runs/1": {"runs": [run]}})

    def lose(self, night=5):
        self.come_back_to(season=42, night=night, bats=300)
        self.tab.press(" ")
        while not self.tab.texts(".banner"):
            self.wait(10)

    def win_the_feint(self, idle_frames=0):
        self.come_back()
        self.tab.press(" ")
        self.wait(idle_frames)
        while not self.tab.texts(".banner"):
            if self.tab.texts("#the-button")[0].startswith(("Feint!", "Now!")):
                self.tab.press(" ")
            self.wait(1)
        self.assertEqual(self.tab.texts(".banner h2"), ["Every snake is fed"])

    def win_a_season(self):
        self.come_back_to(season=7, night=10, bats=1315)
        self.tab.press(" ")
        now = 0
        for frame in WINNING_FRAMES:
            self.wait(frame - now)
            self.tab.press(" ")
            now = frame
        self.wait(LUNGE_FRAMES)
        self.assertEqual(self.tab.texts(".banner h2"), ["The season is complete"])
