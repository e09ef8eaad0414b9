import test_tabs { BrowserTab, css, wait }
import ./helpers { heading, open_season, result, small_game, stars_shown, tally, win_nights }

with test_tabs

fn season_42() -> BrowserTab {
  tab = small_game()
  open_season(tab, "42")
  tab
}

// The plan's last bite is on tick 663, when 266 of the 900 are out.
test "a win shows how the next colony adds up, however long it's left on the screen" {
  set_time_limit(2m)
  tab = season_42()
  _ = win_nights(tab, 42, 1)
  wait(10s)
  expect result(tab)
    == ["Every snake is fed", "634 to spare + 300 newcomers = 934 bats for night 2"]
  expect tab.count(css(".banner .full")) == 1 and tab.count(css(".banner .stars")) == 0
  tab.click("On to night 2")
  expect heading(tab) == "Season 42 Night 2 of 10" and tab.is_visible("Demonstration")
  wait(30s)
  tab.press("space")
  expect tally(tab) == ["904 inside", "30 flying", "0 caught", "0 escaped", "934 in all"]
}

test "a first night with no strikes ends the season with no nights won, and saves nothing" {
  set_time_limit(2m)
  tab = season_42()
  tab.press("space")
  wait(48s)
  expect tally(tab) == ["0 inside", "0 flying", "0 caught", "900 escaped", "900 in all"]
  expect result(tab) == [
    "A hungry night ends the season",
    "Season 42: no nights won.",
    "You have no best season yet.",
  ]
  expect tab.stored(:local, "best_season") is none and tab.stored(:local, "records") is none
}

test "a later loss shows the last win's score beside the best, and leads to the first hunt" {
  set_time_limit(3m)
  tab = season_42()
  tab.store(:local, "best_season", `{"score":{"season":7,"nights":3,"to_spare":410}}`)
  _ = win_nights(tab, 42, 1)
  wait(1500ms)
  for _ in 0..2 { tab.press("space") }
  wait(50s)
  expect result(tab)[1..] == [
    "Season 42: 1 night with 634 to spare.",
    "Your best is 3 nights with 410 to spare, in season 7.",
  ]
  tab.click("Replay the season")
  expect heading(tab) == "Season 42 Night 1 of 10" and tab.is_visible("Strike")
  expect tally(tab) == ["870 inside", "30 flying", "0 caught", "0 escaped", "900 in all"]
}

test "ten wins complete the season, whose score outlasts a reload beside the older records" {
  set_time_limit(6m)
  tab = season_42()
  old_records = `{"best":[[0,720],[1,300]]}`
  tab.store(:local, "records", old_records)
  to_spare = win_nights(tab, 42, 10)[9]
  wait(3s)
  best = "Your best is 10 nights with {to_spare} to spare, in season 42."
  expect result(tab)
    == ["The season is complete", "Season 42: 10 nights with {to_spare} to spare.", best]
  expect tab.count(css(".banner .full")) == 10 and tab.is_visible("Replay the season")

  // This is the largest result, and it's in view and clear of the button in the smallest windows.
  for (width, height) in [(320, 256), (390, 360), (560, 256), (667, 375), (320, 640), (929, 513)] {
    tab.resize(width, height)
    (banner, button) = (tab.bounding_box(css(".banner")), tab.bounding_box("Replay the season"))
    expect banner.x >= 0.0 and banner.y >= 0.0 and banner.y + banner.height <= F64(height)
    expect banner.y + banner.height <= button.y or banner.x + banner.width <= button.x
  }

  tab.reload()
  open_season(tab, "8")
  expect tab.is_visible(best) and tab.stored(:local, "records") == old_records
  expect stars_shown(tab) == [3, 2, 0, 0, 0, 0, 0]
}
