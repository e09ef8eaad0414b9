#!/usr/bin/env python3
"""Looks at the built site's pixels with forced colors on, which a page test can't do."""
from chromium import main
from player import Player

# Gives the share of each mark's box that stands out from its ground's commonest color, by the
# contrast of 4.5 to 1 that WCAG asks of text. A button's mark is its first words, or its icon.
INK = """async (png, grounds, marks) => {
  const bytes = Uint8Array.from(atob(png), letter => letter.charCodeAt(0));
  const screen = await createImageBitmap(new Blob([bytes]));
  const pen = new OffscreenCanvas(screen.width, screen.height).getContext("2d");
  pen.drawImage(screen, 0, 0);
  const linear = channel => ((channel / 255 + 0.055) / 1.055) ** 2.4;
  const lights = part => {
    const { x, y, width, height } = part.getBoundingClientRect();
    const { data } = pen.getImageData(...[x, y, width, height].map(it => it * devicePixelRatio));
    return Array.from({ length: data.length / 4 }, (_, i) =>
      [0.2126, 0.7152, 0.0722].reduce((sum, it, c) => sum + it * linear(data[4 * i + c]), 0.05));
  };
  const words = button => {
    const text = [...button.childNodes].find(it => it instanceof Text && it.data);
    const range = new Range();
    range.selectNode(text ?? button.firstElementChild);
    return range;
  };
  return [...document.querySelectorAll(grounds)].map(ground => {
    const colors = [...Map.groupBy(lights(ground), it => it).values()];
    const [behind] = colors.reduce((a, b) => a.length > b.length ? a : b);
    return (marks ? [...ground.querySelectorAll(marks)] : [words(ground)]).map(lights).map(pixels =>
      pixels.filter(it => Math.max(it / behind, behind / it) >= 4.5).length / pixels.length);
  });
}"""

# Three stars on night 2, and one on night 4.
RECORDS = {"best": [[1, 700], [3, 10]]}


class InHighContrast(Player):
    pixel_ratio = 2

    def setUp(self):
        super().setUp()
        self.tab.resize(390, 760, self.pixel_ratio)

    def ink(self, grounds, marks=""):
        """Measures the screen as it is, in the dark theme and then in the light."""
        for theme in ("dark", "light"):
            media = {"forced-colors": "active", "prefers-color-scheme": theme}
            features = [{"name": name, "value": value} for name, value in media.items()]
            self.tab.call("Emulation.setEmulatedMedia", features=features)
            self.tab.run("painted()")
            self.tab.run("document.getAnimations().forEach(it => it.finish())")
            png = self.tab.call("Page.captureScreenshot")["data"]
            yield theme, self.tab.run(f"({INK})({png!r}, {grounds!r}, {marks!r})")

    def check_marks(self, grounds, marks, solid, expected):
        """Draws each mark as # if it's solid, as . if it's seen but slight, and otherwise as ?."""
        for theme, rows in self.ink(grounds, marks):
            drawn = [
                "".join("#" if it >= solid else "." if 0 < it <= 0.6 * solid else "?" for it in row)
                for row in rows
            ]
            self.assertEqual(drawn, expected, theme)

    def check_stars(self, grounds, expected):
        self.check_marks(grounds, ".stars span", 0.15, expected)

    def check_moons(self, expected):
        self.check_marks(".banner", ".moons span", 0.65, [expected])

    def check_words(self, buttons):
        for theme, inks in self.ink(buttons):
            self.assertTrue(inks and all(ink > 0.04 for [ink] in inks), (theme, inks))

    def choose_night(self, number):
        self.tab.run(f"document.querySelector('nav button:nth-of-type({number})').click()")

    def test_each_night_shows_its_earned_stars_whichever_is_open(self):
        self.come_back(records=RECORDS)
        for night in range(1, 8):
            self.choose_night(night)
            self.check_stars("nav button", ["...", "###", "...", "#..", *["..."] * 3])

    def test_a_lost_fourth_night_shows_three_won_moons_and_the_word_season(self):
        self.lose(night=4)
        self.check_moons("###.......")
        self.check_words(".draw")

    def test_every_result_shows_what_was_earned(self):
        for idle_frames, stars in [(0, "###"), (120, "#..")]:
            self.win_the_feint(idle_frames)
            self.check_stars(".banner", [stars])
        for night in (2, 10):
            self.lose(night)
            self.check_moons("#" * (night - 1) + "." * (11 - night))
        self.win_a_season()
        self.check_moons("#" * 10)

    def test_every_button_can_be_read_on_every_screen_even_under_the_pointer(self):
        def pause():
            self.come_back_to(season=42, night=2, bats=934)
            for key in " p":
                self.tab.press(key)

        def ask_for_help():
            self.tab.press("?")
            self.tab.run("document.querySelector('dialog footer button').scrollIntoView()")

        each_kind = ["[aria-pressed=true]", "[aria-pressed=false]", "#the-button"]
        for screen, buttons, hovered in [
            (self.come_back, "button:enabled", each_kind),
            (pause, "button:enabled", each_kind),
            (self.win_the_feint, "button:enabled", each_kind),
            (ask_for_help, "dialog footer button", ["dialog footer button"]),
        ]:
            with self.subTest(screen=screen.__name__):
                screen()
                self.check_words(buttons)
                for button in hovered:
                    box = self.tab.box(button)
                    x, y = box["left"] + 9, box["top"] + 9
                    self.tab.call("Input.dispatchMouseEvent", type="mouseMoved", x=x, y=y)
                    self.check_words(f"{button}:hover")


main()
