#!/usr/bin/env python3
"""Taps the built site with a pen, or a touch as wide as a finger, which a page test can't do.

A browser moves a wide touch to whichever control under the finger it takes to be meant.
"""
from chromium import main
from player import Player

# Notes what each touch and its click were given to, and keeps them from the game.
WHERE_TAPS_GO = """
window.reached = [];
for (const name of ["pointerdown", "mousedown", "click"]) {
  addEventListener(name, event => {
    const control = event.target.closest(".stage, button, input") ?? event.target;
    reached.push(control.ariaLabel || control.id || control.className);
    event.stopPropagation();
    if (name != "pointerdown") event.preventDefault();
  }, true);
}
"""

# Each of the layouts, at its narrowest and at a common size.
WINDOWS = [(320, 256), (360, 560), (390, 760), (560, 256), (844, 390), (705, 900), (1024, 768)]


def middle(box):
    return (box["left"] + box["right"]) / 2, (box["top"] + box["bottom"]) / 2


class WithAFinger(Player):
    def setUp(self):
        super().setUp()
        self.tab.call("Emulation.setTouchEmulationEnabled", enabled=True)

    def open_waiting_run(self, width, height):
        self.tab.resize(width, height, 1)
        self.come_back_to(season=42, night=2, bats=934)
        self.tab.run("painted()")

    def touch(self, x, y, radius):
        finger = {"x": x, "y": y, "radiusX": radius, "radiusY": radius}
        self.tab.call("Input.dispatchTouchEvent", type="touchStart", touchPoints=[finger])
        self.tab.call("Input.dispatchTouchEvent", type="touchEnd", touchPoints=[])

    def tap(self, x, y, radius):
        self.touch(x, y, radius)
        self.tab.run("painted()")

    def hunt(self):
        return self.tab.texts(".lesson h2, .caption, .tally .inside b, .roster li")

    def test_a_tap_at_the_top_of_the_picture_is_not_for_the_button_above_it(self):
        for width, height, button in [
            (390, 760, ".draw"),
            (360, 560, "nav button:nth-of-type(3)"),
            (1024, 768, "[aria-label^=Restart]"),
        ]:
            for depth, radius in [(3, 12), (7, 20)]:
                with self.subTest(button=button, radius=radius):
                    self.open_waiting_run(width, height)
                    x, y = middle(self.tab.box(button))[0], self.tab.box("canvas")["top"] + depth
                    night = ["904", "Season 42 Night 2 of 10"]
                    self.tap(x, y, radius)
                    self.assertEqual(self.hunt(), [*night, "Coral next", "Jade hungry"])
                    self.tap(x, y, radius)
                    self.assertEqual(self.hunt(), [*night, "Coral lunging", "Jade next"])

    def test_a_tap_on_the_season_button_opens_a_new_season(self):
        for radius in (12, 20):
            self.open_waiting_run(390, 760)
            self.tap(*middle(self.tab.box(".draw")), radius)
            self.assertRegex(self.tab.texts(".lesson h2")[0], r"^Season (?!42 )\d+ Night 1 of 10$")

    def test_a_tap_just_under_the_picture_does_nothing(self):
        self.open_waiting_run(1024, 768)
        picture = self.tab.box("canvas")
        self.tap(middle(picture)[0], picture["bottom"] + 3, radius=20)
        shown = self.tab.texts(".caption, .news")
        self.assertEqual(shown, ["Demonstration", "Your run has been carried on."])

    def controls(self):
        return self.tab.run(
            "[...document.querySelectorAll('header :is(button:enabled, input)')]"
            ".map(it => [it.ariaLabel || it.className, it.getBoundingClientRect().toJSON()])"
        )

    def reached_by(self, x, y, radius):
        self.touch(x, y, radius)
        return set(self.tab.run("reached.splice(0)"))

    def test_a_tap_goes_to_whatever_its_middle_is_in(self):
        for window in WINDOWS:
            self.open_waiting_run(*window)
            self.tab.run(WHERE_TAPS_GO)
            picture, button = self.tab.box("canvas"), self.tab.box("#the-button")
            left, right = picture["left"] + 1, picture["right"] - 1
            bottom = (button["top"] if window == (320, 256) else picture["bottom"]) - 1
            columns = [middle(box)[0] for _, box in self.controls()]
            columns = [left, right, *(x for x in columns if left < x < right)]
            taps = [("stage", x, picture["top"] + depth) for x in columns for depth in (0.5, 3, 7)]
            taps += [("stage", x, y) for x in (left, right) for y in (middle(picture)[1], bottom)]
            taps += [(name, middle(box)[0], box["bottom"] - 3) for name, box in self.controls()]
            strays = [
                (meant, x, y, radius, reached)
                for meant, x, y in taps
                for radius in (12, 20)
                if (reached := self.reached_by(x, y, radius)) != {meant}
            ]
            with self.subTest(window=window):
                self.assertEqual(strays, [], f"{len(strays)} of {2 * len(taps)} taps strayed")


class WithAPen(Player):
    def pen(self, step):
        """Puts it down on the picture or lifts it, and gives what the page then shows."""
        x, y = middle(self.tab.box("canvas"))
        self.tab.call(
            "Input.dispatchMouseEvent",
            type=step, x=x, y=y, button="left", clickCount=1, pointerType="pen",
        )
        return self.tab.texts(".caption, .tally .inside b, .roster li")

    def test_it_starts_a_hunt_as_it_lifts_and_strikes_as_it_goes_down(self):
        self.come_back_to(season=42, night=2, bats=934)
        self.assertEqual(self.pen("mousePressed")[0], "Demonstration")
        self.assertEqual(self.pen("mouseReleased"), ["904", "Coral next", "Jade hungry"])
        self.assertEqual(self.pen("mousePressed"), ["904", "Coral lunging", "Jade next"])
        self.assertEqual(self.pen("mouseReleased"), ["904", "Coral lunging", "Jade next"])


main()
