#!/usr/bin/env python3
"""Looks at the built site's pixels with forced colors on, which a page test can't do."""
from chromium import FrameByFrame, main

# Gives the share of each mark's box that stands out from its ground's commonest color, by the
# contrast of 4.5 to 1 that WCAG asks of text. A button's mark is its first words, or its icon.
INK = """async (png, grounds, marks) => {
  const bytes = Uint8Array.from(atob(png), letter => letter.charCodeAt(0));
  const screen = await createImageBitmap(new Blob([bytes]));
  const pen = new OffscreenCanvas(screen.width, screen.height).getContext("2d");
  pen.drawImage(screen, 0, 0);
  const linear = channel => ((channel / 255 + 0.055) / 1.055) ** 2.4;
  const lights = part => {
    const { x, y, width, height } = part.getBoundingClientRect();
    const { data } = pen.getImageData(...[x, y, width, height].map(it => it * devicePixelRatio));
    return Array.from({ length: data.length / 4 }, (_, i) =>
      [0.2126, 0.7152, 0.0722].reduce((sum, it, c) => sum + it * linear(data[4 * i + c]), 0.05));
  };
  const words = button => {
    const range = new Range();
    range.selectNode([...button.childNodes].find(it => it.nodeType == 3 && it.data) ?? button.firstElementChild);
    return range;
  };
  return [...document.querySelectorAll(grounds)].map(ground => {
    const colors = [...Map.groupBy(lights(ground), it => it).values()];
    const [behind] = colors.reduce((a, b) => a.length > b.length ? a : b);
    return (marks ? [...ground.querySelectorAll(marks)] : [words(ground)]).map(lights).map(pixels =>
      pixels.filter(it => Math.max(it / behind, behind / it) >= 4.5).length / pixels.length);
  });
}"""

# Three stars on night 2, and one on night 4.
RECORDS = {"best": [[1, 700], [3, 10]]}


class Dark(FrameByFrame):
    theme = "dark"

    def setUp(self):
        super().setUp()
        self.tab.resize(390, 760, 2)
        media = {"forced-colors": "active", "prefers-color-scheme": self.theme}
        features = [{"name": name, "value": value} for name, value in media.items()]
        self.tab.call("Emulation.setEmulatedMedia", features=features)

    def ink(self, grounds, marks=""):
        self.tab.run("document.getAnimations().forEach(it => it.finish())")
        png = self.tab.call("Page.captureScreenshot")["data"]
        return self.tab.run(f"({INK})({png!r}, {grounds!r}, {marks!r})")

    def looks(self, grounds, marks, solid):
        """Draws each mark as # if it's solid, as . if it's seen but slight, and otherwise as ?."""
        return [
            "".join("#" if it >= solid else "." if 0 < it <= 0.6 * solid else "?" for it in row)
            for row in self.ink(grounds, marks)
        ]

    def stars(self, grounds):
        return self.looks(grounds, ".stars span", solid=0.15)

    def moons(self):
        return self.looks(".banner", ".moons span", solid=0.65)

    def check_words(self, buttons):
        inks = self.ink(buttons)
        self.assertTrue(inks and all(ink > 0.04 for [ink] in inks), inks)

    def choose_night(self, number):
        self.tab.run(f"document.querySelector('nav button:nth-of-type({number})').click()")

    def lose(self, night):
        self.come_back_to(season=42, night=night, bats=300)
        self.tab.press(" ")
        while not self.texts(".banner"):
            self.wait(10)

    def test_each_night_shows_its_earned_stars_whichever_is_open(self):
        self.come_back(records=RECORDS)
        for night in range(1, 8):
            self.choose_night(night)
            self.assertEqual(self.stars("nav button"), ["...", "###", "...", "#..", *["..."] * 3])

    def test_a_lost_fourth_night_shows_three_won_moons_and_the_word_season(self):
        self.lose(night=4)
        self.assertEqual(self.moons(), ["###......."])
        self.check_words(".draw")


class Light(Dark):
    theme = "light"


main()
