#!/usr/bin/env python3
"""Taps the built site with a touch as wide as a finger, which a page test can't do.

A browser moves such a touch to whichever control under the finger it takes to be meant.
"""
from chromium import FrameByFrame, main


def middle(box):
    return (box["left"] + box["right"]) / 2, (box["top"] + box["bottom"]) / 2


class WithAFinger(FrameByFrame):
    def setUp(self):
        super().setUp()
        self.tab.call("Emulation.setTouchEmulationEnabled", enabled=True)

    def open_waiting_run(self, width, height):
        self.tab.resize(width, height, 1)
        self.come_back_to(season=42, night=2, bats=934)
        self.tab.run("painted()")

    def tap(self, x, y, radius):
        finger = {"x": x, "y": y, "radiusX": radius, "radiusY": radius}
        self.tab.call("Input.dispatchTouchEvent", type="touchStart", touchPoints=[finger])
        self.tab.call("Input.dispatchTouchEvent", type="touchEnd", touchPoints=[])
        self.tab.run("painted()")

    def hunt(self):
        return self.texts(".lesson h2, .caption, .tally .inside b, .roster li")

    def test_a_tap_at_the_top_of_the_picture_is_not_for_the_button_above_it(self):
        for width, height, button in [
            (390, 760, ".draw"),
            (360, 560, "nav button:nth-of-type(3)"),
            (1024, 768, "[aria-label^=Restart]"),
        ]:
            for depth, radius in [(3, 12), (7, 20)]:
                with self.subTest(button=button, radius=radius):
                    self.open_waiting_run(width, height)
                    x, y = middle(self.tab.box(button))[0], self.tab.box("canvas")["top"] + depth
                    night = ["904", "Season 42 Night 2 of 10"]
                    self.tap(x, y, radius)
                    self.assertEqual(self.hunt(), [*night, "Coral next", "Jade hungry"])
                    self.tap(x, y, radius)
                    self.assertEqual(self.hunt(), [*night, "Coral lunging", "Jade next"])

    def test_a_tap_on_the_season_button_opens_a_new_season(self):
        for radius in (12, 20):
            self.open_waiting_run(390, 760)
            self.tap(*middle(self.tab.box(".draw")), radius)
            self.assertRegex(self.texts(".lesson h2")[0], r"^Season (?!42 )\d+ Night 1 of 10$")


main()
