// The steps and readings that the page's tests share.
import test_tabs { BrowserTab, css, open_blank_tab, open_tab, wait }
import ./rule_helpers { next_night, stored_text }
import ./season { Run, SeasonNumber }
import ./session
import ./venue { Venue }

// At ten frames a second, each frame is six ticks, and a whole night is quick to draw.
pub fn open_game() -> BrowserTab {
  tab = open_tab("/")
  tab.set_frame_rate(10)
  wait(200ms)
  tab
}

// A small picture is quicker to draw.
pub fn small_game() -> BrowserTab {
  tab = open_game()
  tab.resize(320, 640)
  tab
}

// Leaves in the browser what a win would, if this were its only run.
pub fn store_waiting_run(tab: BrowserTab, number: Int, night: Int, bats: Int) {
  for key in ["runs", "runs/witness"] { tab.store(:local, key, `{"runs":[]}`) }
  tab.store(:local, "runs/1", stored_text(number, night, bats))
}

// A touch screen that's small enough for the page to scroll, on night 2 of season 42.
pub fn phone_with_waiting_run() -> BrowserTab {
  tab = open_blank_tab()
  tab.add_touch_screen()
  tab.resize(360, 560)
  store_waiting_run(tab, 42, 2, 934)
  tab.visit("/")
  tab.set_frame_rate(10)
  wait(200ms)
  tab
}

pub fn start_hunt() -> BrowserTab {
  tab = open_game()
  tab.click("Start the hunt")
  tab
}

pub fn start_small_hunt() -> BrowserTab {
  tab = small_game()
  tab.click("Start the hunt")
  tab
}

pub fn press_on_cue(tab: BrowserTab, cue: Str) {
  while not tab.is_visible(cue) { wait(100ms) }
  tab.press("space")
}

// Presses the button whenever the coach says to, until the hunt is over.
pub fn follow_the_coach(tab: BrowserTab) {
  while tab.count(css(".banner")) == 0 {
    if tab.is_visible("Feint!") or tab.is_visible("Now!") { tab.press("space") }
    wait(100ms)
  }
}

pub fn open_season(tab: BrowserTab, typed: Str) {
  tab.type("Season number", typed)
  tab.press("enter")
}

// The frames, at ten a second, on which to press in a season's night so as to follow its plan.
fn frames_to_press(run: Run) -> List<Int> {
  strikes = Venue.season(run).plan().strikes
  var model = session.play(:season(run)), presses = List<Int>(), frame = 0
  while model.phase == :playing {
    if strikes.get(presses.size) is some(tick) and model.hunt.ticks + 3 > tick {
      model.press(1)
      presses.push(frame)
    }

    model.pass_time(0.1)
    frame += 1
  }

  expect model.hunt.outcome is some(:won(_))
  presses
}

// Starts the night whose demonstration is showing, and strikes on each of those frames.
pub fn play_night(tab: BrowserTab, frames: [Int]) {
  tab.click("Start the hunt")
  var now = 0
  for frame in frames {
    wait(100ms * (frame - now))
    tab.press("space")
    now = frame
  }

  wait(300ms)
}

// Starts the night whose demonstration is showing, and wins it. Returns its bats to spare.
pub fn win_night(tab: BrowserTab, run: Run) -> Int {
  play_night(tab, frames_to_press(run))
  told = tab.texts(css(".banner p")).join(" ").words().list()
  told[(told.find("to") else panic("no win is shown")) - 1].to_int()
    else panic("no number is shown")
}

// Wins the first nights of a season that has just opened. Returns each one's bats to spare.
pub fn win_nights(tab: BrowserTab, number: SeasonNumber, nights: Int) -> List<Int> {
  var run = Run(number), spared = List<Int>()
  for _ in 0..nights {
    if spared.last() is some(to_spare) {
      run = next_night(run, to_spare)
      wait(1500ms)
      tab.click("On to night {run.night}")
      expect tab.is_visible("{to_spare + 300} in all")
    }

    spared.push(win_night(tab, run))
  }

  spared
}

pub fn heading(tab: BrowserTab) -> Text { tab.texts(css(".lesson h2")).join("") }

pub fn result(tab: BrowserTab) -> List<Text> { tab.texts(css(".banner :is(h2, p)")) }

// How many stars each of the seven nights has in the toolbar.
pub fn stars_shown(tab: BrowserTab) -> List<Int> {
  List.filled_by(7, i => tab.count(css("nav button:nth-of-type({i + 1}) .earned")))
}

pub fn tally(tab: BrowserTab) -> List<Text> { tab.texts(css(".tally li")) }

pub fn roster(tab: BrowserTab) -> List<Text> { tab.texts(css(".roster li")) }

pub fn choose_night(tab: BrowserTab, number: Int) {
  tab.click(css("nav button:nth-of-type({number})"))
}
