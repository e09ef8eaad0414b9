import test_tabs { BrowserTab, open_tab, wait }

// At ten frames a second, each frame is six ticks, and a whole night is quick to draw.
pub fn open_game() -> BrowserTab {
  tab = open_tab("/")
  tab.set_frame_rate(10)
  wait(200ms)
  tab
}

pub fn start_hunt() -> BrowserTab {
  tab = open_game()
  tab.click("Start the hunt")
  tab
}
