import test_tabs { BrowserTab, css, open_tab, wait }

// At ten frames a second, each frame is six ticks, and a whole night is quick to draw.
pub fn open_game() -> BrowserTab {
  tab = open_tab("/")
  tab.set_frame_rate(10)
  wait(200ms)
  tab
}

pub fn start_hunt() -> BrowserTab {
  tab = open_game()
  tab.click("Start the hunt")
  tab
}

// Presses the button whenever the coach says to, until the hunt is over.
pub fn follow_the_coach(tab: BrowserTab) {
  while tab.count(css(".banner")) == 0 {
    if tab.is_visible("Feint!") or tab.is_visible("Now!") { tab.press("space") }
    wait(100ms)
  }
}

pub fn open_season(tab: BrowserTab, typed: Str) {
  tab.type("Season number", typed)
  tab.press("enter")
}

pub fn tally(tab: BrowserTab) -> List<Text> { tab.texts(css(".tally li")) }

pub fn roster(tab: BrowserTab) -> List<Text> { tab.texts(css(".roster li")) }

pub fn choose_night(tab: BrowserTab, number: Int) {
  tab.click(css("nav button:nth-of-type({number})"))
}
