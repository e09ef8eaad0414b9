// Whole hunts on the page, from the demonstration to the result.
import test_tabs { css, wait }
import ./helpers {
  choose_night, follow_the_coach, heading, open_game, play_night, press_on_cue, roster, small_game,
  start_hunt, start_small_hunt, tally,
}

with test_tabs

test "the page opens on a demonstration, which gives way to the hunt" {
  tab = open_game()
  expect tab.is_visible("Demonstration")
  expect heading(tab) == "Night 1 The Feint"
  tab.click("Start the hunt")
  expect not tab.is_visible("Demonstration")
  expect roster(tab) == ["Jade next", "Coral hungry"]
}

test "a snake can't strike again until it has climbed back" {
  tab = start_hunt()
  for _ in 0..2 { tab.press("space") }
  wait(1s)
  tab.click("Climbing back…")
  expect roster(tab) == ["Jade climbing", "Coral climbing"]
  wait(1s)
  expect roster(tab) == ["Jade next", "Coral hungry"] and tab.is_visible("Strike")
}

test "hiding the tab pauses the hunt until it's resumed" {
  tab = start_hunt()
  tab.hide()
  tab.show()
  wait(1s)
  expect tab.is_visible("Paused")

  // The hunt began 1.25 seconds in, at 24 bats a second.
  expect tally(tab) == ["870 inside", "30 flying", "0 caught", "0 escaped", "900 in all"]
  tab.click("Resume")
  wait(1s)
  expect not tab.is_visible("Paused")
  expect tally(tab)[..2] == ["846 inside", "54 flying"]
  whole = tab.bounding_box(css(".bar")).width
  shares = ["inside", "flying"].map(part => tab.bounding_box(css(".bar .{part}")).width / whole)
  expect shares[0].is_near(0.94, 0.001) and shares[1].is_near(0.06, 0.001)
}

test "a hunt with no strikes ends with every bat gone, and can be tried again" {
  set_time_limit(2m)
  tab = start_small_hunt()
  wait(48s)
  expect tab.texts(css(".banner > *")) == ["The cave is empty", "2 snakes go hungry tonight."]
  expect tally(tab) == ["0 inside", "0 flying", "0 caught", "900 escaped", "900 in all"]
  tab.click("Hunt again")
  expect tally(tab)[0] == "870 inside" and tab.count(css(".banner")) == 0
}

test "a lost night counts only the snakes that went hungry, and earns nothing" {
  set_time_limit(2m)
  tab = start_small_hunt()
  for cue in ["Feint!", "Now!"] { press_on_cue(tab, cue) }
  wait(48s)
  expect roster(tab) == ["Jade hungry", "Coral fed"]
  expect tab.texts(css(".banner > *")) == ["The cave is empty", "1 snake goes hungry tonight."]
  expect tally(tab) == ["0 inside", "0 flying", "1 caught", "899 escaped", "900 in all"]
  expect tab.stored(:local, "records") is none
}

// Jade's pup is the 108th bat, so it leaves at 4.5 seconds, and it takes 3 more to reach her ring.
// In those 7.5 seconds, 180 of the 900 have left.
test "following the coach feeds both snakes, and leads to the next night" {
  set_time_limit(2m)
  tab = start_hunt()
  follow_the_coach(tab)
  expect roster(tab) == ["Jade fed", "Coral fed"] and tally(tab)[2] == "2 caught"
  expect tab.is_visible("Every snake is fed")
  expect tab.is_visible("It took 3 strikes, with 720 bats to spare.")
  tab.press("space")
  expect tab.is_visible("Every snake is fed")
  wait(1500ms)
  tab.click("On to night 2")
  expect heading(tab) == "Night 2 The Relay" and tab.is_visible("Demonstration")
}

test "a win on night 7 leads to a season's first night" {
  set_time_limit(2m)
  tab = small_game()
  choose_night(tab, 7)
  play_night(tab, [9, 15, 38, 42, 51, 52, 64, 124])
  expect tab.count(css(".banner .earned")) == 3
  expect tab.is_visible("It took 8 strikes, with 520 bats to spare.")
  wait(1700ms)
  tab.click("On to a season")
  expect heading(tab).starts_with("Season ") and heading(tab).ends_with(" Night 1 of 10")
  expect tab.is_visible("Demonstration") and tab.is_visible("900 in all")
}

test "nothing breaks under random use" {
  set_time_limit(2m)
  open_game().run_random_steps(40)
}
