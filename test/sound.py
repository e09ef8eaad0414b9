#!/usr/bin/env python3
"""Listens to the built site, and mutes it, which a page test can't do."""
from chromium import main
from player import LUNGE_FRAMES, Player

# The page's sounds go on a tape in place of the speakers. It only moves when a test winds it on.
TAPE = """
window.tape = new OfflineAudioContext(1, 10 * 12800, 12800);
window.AudioContext = function () { return tape; };

let recording;
const roll = () => recording ? tape.resume() : recording = tape.startRendering();
window.windTo = seconds => {
  const stopped = tape.suspend(seconds);
  roll();
  return stopped;
};

window.peakBetween = async (from, to) => {
  if (tape.state != "closed") roll();
  const samples = (await recording).getChannelData(0);
  const part = samples.subarray(from * tape.sampleRate, to * tape.sampleRate);
  return part.reduce((peak, sample) => Math.max(peak, Math.abs(sample)), 0);
};
"""

# A frame is a window of its own, so the page hears of its write as it would of another tab's.
ANOTHER_TAB_MUTES = """new Promise(heard => {
  addEventListener("storage", () => setTimeout(heard));
  const frame = document.body.appendChild(document.createElement("iframe"));
  frame.contentWindow.localStorage.setItem("muted", "true");
})"""


class Listening(Player):
    def setUp(self):
        super().setUp()
        self.tab.resize(320, 640, 1)  # A small picture is quicker to draw.
        self.tab.run_before_each_page(TAPE)

    def wind_to(self, seconds):
        self.tab.run(f"windTo({seconds})")

    def peak(self, start, end):
        """The loudest that it was between those seconds of the tape, from 0 to 1."""
        return self.tab.run(f"peakBetween({start}, {end})")

    def lunge(self):
        self.come_back()
        for _ in range(2):
            self.tab.press(" ")

    def miss(self):
        self.lunge()
        self.wait(LUNGE_FRAMES)

    def press_m(self):
        self.tab.press("m")

    def click_mute(self):
        self.tab.run("document.querySelector('[aria-label=Mute]').click()")

    def mute_in_another_tab(self):
        self.tab.run(ANOTHER_TAB_MUTES)

    def mute_while_saves_are_refused(self):
        self.tab.run("Storage.prototype.setItem = () => { throw new Error('refused') }")
        self.press_m()

    def mute_and_unmute(self):
        self.press_m()
        self.press_m()

    def test_a_win_is_followed_by_its_chimes_alone(self):
        self.win_the_feint()
        self.assertGreater(self.peak(1, 1.5), 0.01)
        self.assertEqual(self.peak(1.75, 10), 0)

    def test_a_tenth_win_is_followed_by_the_closing_tune(self):
        self.win_a_season()
        self.assertGreater(self.peak(2, 2.5), 0.01)
        self.assertEqual(self.peak(3.2, 10), 0)

    def test_however_the_game_is_muted_no_sound_goes_on_or_comes_back(self):
        for sound in (self.lunge, self.miss, self.lose, self.win_the_feint, self.win_a_season):
            for mute in (
                self.press_m,
                self.mute_in_another_tab,
                self.mute_while_saves_are_refused,
                self.mute_and_unmute,
            ):
                with self.subTest(sound=sound.__name__, mute=mute.__name__):
                    sound()
                    self.wind_to(0.05)
                    mute()
                    self.wind_to(0.1)
                    if mute != self.mute_and_unmute:
                        for key in "r ":
                            self.tab.press(key)
                    self.assertGreater(self.peak(0, 0.05), 0.1)
                    self.assertEqual(self.peak(0.15, 10), 0)

    def test_muting_cuts_a_win_short_and_the_next_strike_is_heard_after_unmuting(self):
        for win in (self.win_the_feint, self.win_a_season):
            for mute in (self.press_m, self.click_mute):
                with self.subTest(win=win.__name__, mute=mute.__name__):
                    win()
                    self.wind_to(0.25)
                    mute()
                    self.wind_to(5.25)
                    for key in "mr ":
                        self.tab.press(key)
                    self.assertGreater(self.peak(0, 0.25), 0.1)
                    self.assertEqual(self.peak(0.35, 5.25), 0)
                    self.assertTrue(0.1 < self.peak(5.25, 10) < 0.5)


main()
