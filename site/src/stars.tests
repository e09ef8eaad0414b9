// The stars that the seven nights earn, as the page shows and keeps them.
import test_tabs { css, wait }
import ./helpers {
  choose_night, follow_the_coach, open_game, press_on_cue, result, roster, small_game, stars_shown,
  start_hunt, start_small_hunt,
}

with test_tabs

test "a win earns stars, which join another tab's and outlast a reload" {
  set_time_limit(2m)
  tab = start_hunt()
  tab.store(:local, "records", `{"best":[[1,250],[3,10]]}`, is_heard: false)
  follow_the_coach(tab)
  expect tab.count(css(".banner .earned")) == 3
  expect tab.is_visible("Three stars take 600. Your best is 720.")
  tab.reload()
  expect stars_shown(tab) == [3, 2, 0, 1, 0, 0, 0]
}

test "a slower win shows its own result beside the best, and doesn't replace it" {
  set_time_limit(2m)
  tab = start_hunt()
  tab.store(:local, "records", `{"best":[[0,777]]}`)
  follow_the_coach(tab)
  expect tab.is_visible("It took 3 strikes, with 720 bats to spare.")
  expect tab.is_visible("Three stars take 600. Your best is 777.")
}

// Two stars take 300 bats to spare.
test "a late win shows the stars that it earned, even beside a better record" {
  set_time_limit(2m)
  tab = start_small_hunt()
  tab.store(:local, "records", `{"best":[[0,777]]}`)
  wait(12s)
  follow_the_coach(tab)
  expect tab.is_visible("It took 3 strikes, with 253 bats to spare.")
  expect tab.count(css(".banner .earned")) == 1 and stars_shown(tab)[0] == 3
}

test "a win after the last bat has come out has none to spare, and earns one star" {
  set_time_limit(2m)
  tab = start_small_hunt()
  press_on_cue(tab, "Now!")
  while not tab.is_visible("0 inside") { wait(100ms) }
  expect roster(tab) == ["Jade fed", "Coral next"]
  press_on_cue(tab, "Now!")
  wait(2s)
  expect result(tab) == [
    "Every snake is fed",
    "It took 2 strikes, with 0 bats to spare.",
    "Three stars take 600. Your best is 0.",
  ]
  expect tab.count(css(".banner .earned")) == 1
  tab.reload()
  expect stars_shown(tab) == [1, 0, 0, 0, 0, 0, 0]
}

test "a win is recorded for its own night, and for no other" {
  set_time_limit(2m)
  tab = small_game()
  choose_night(tab, 2)
  tab.press("space")
  follow_the_coach(tab)
  expect tab.is_visible("Every snake is fed")
  tab.reload()
  expect stars_shown(tab) == [0, 3, 0, 0, 0, 0, 0]
}

test "a demonstration's win earns nothing" {
  set_time_limit(2m)
  tab = open_game()
  wait(6s)
  expect roster(tab) == ["Jade fed", "Coral fed"]
  expect stars_shown(tab) == [0; 7] and tab.count(css(".banner")) == 0
}

test "records that can't be read count as none" {
  tab = open_game()
  tab.store(:local, "records", "bats")
  tab.reload()
  expect stars_shown(tab) == [0; 7] and tab.is_visible("Start the hunt")
}
