import test_tabs { BrowserTab, css, wait }
import ./helpers { follow_the_coach, heading, open_season, small_game, tally, win_nights }

with test_tabs

fn best_shown(tab: BrowserTab) -> Text { tab.texts(css(".lesson .best")).join("") }

fn store_best(tab: BrowserTab, nights: Int, to_spare: Int) {
  score = "\{\"season\":7,\"nights\":{nights},\"to_spare\":{to_spare}}"
  tab.store(:local, "best_season", "\{\"score\":{score}}", is_heard: false)
}

test "a season's demonstration sets no best" {
  set_time_limit(2m)
  tab = small_game()
  open_season(tab, "42")
  wait(10s)
  expect tab.is_visible("2 caught") and best_shown(tab) == "You have no best season yet."
  expect tab.stored(:local, "best_season") is none
}

test "a win is compared with the best at once, even one that another tab has just saved" {
  set_time_limit(2m)
  tab = small_game()
  open_season(tab, "42")
  (nights, to_spare, is_beaten) = each((1, 633, true), (1, 634, false), (2, 0, false))
  store_best(tab, nights, to_spare)
  expect win_nights(tab, 42, 1) == [634]
  tab.reload()
  open_season(tab, "8")
  expect best_shown(tab)
    == if is_beaten {
      "Your best is 1 night with 634 to spare, in season 42."
    } else {
      "Your best is {nights.with_noun("night", "nights")} with {to_spare} to spare, in season 7."
    }

  expect tab.stored(:local, "records") is none
}

test "R on a later night starts the season's first hunt, and the best keeps the wins" {
  set_time_limit(3m)
  tab = small_game()
  open_season(tab, "42")
  spared = win_nights(tab, 42, 3)
  wait(1500ms)
  tab.click("On to night 4")
  tab.press("space")
  wait(2s)
  tab.press("r")
  expect heading(tab) == "Season 42 Night 1 of 10" and tab.is_visible("Strike")
  expect tally(tab) == ["870 inside", "30 flying", "0 caught", "0 escaped", "900 in all"]
  expect best_shown(tab) == "Your best is 3 nights with {spared[2]} to spare, in season 42."
}

test "a win on one of the seven nights leaves the best season alone" {
  set_time_limit(2m)
  tab = small_game()
  store_best(tab, 1, 5)
  before = tab.stored(:local, "best_season")
  tab.click("Start the hunt")
  follow_the_coach(tab)
  expect tab.stored(:local, "records") is not none and tab.stored(:local, "best_season") == before
}

test "a best that no run could have earned counts as none" {
  tab = small_game()
  store_best(tab, 11, 5)
  tab.reload()
  open_season(tab, "42")
  expect best_shown(tab) == "You have no best season yet."
}
