import test_tabs { css, wait }
import ./helpers { choose_night, heading, open_game, roster, start_hunt, start_small_hunt }

with test_tabs

test "choosing a night in the middle of a hunt shows it afresh, and Space then starts it" {
  tab = start_hunt()
  tab.press("space")
  choose_night(tab, 3)
  expect heading(tab) == "Night 3 High and Low"
  expect tab.name_of(css("nav [aria-pressed=true]")) == "Night 3: High and Low, 0 of 3 stars"
  tab.press("space")
  expect roster(tab) == ["Jade next", "Indigo hungry", "Coral hungry"]
  expect tab.is_visible("810 inside") and tab.is_visible("840 in all")
}

test "Space on a night's button chooses it, and doesn't strike" {
  tab = start_hunt()
  tab.press_in("Night 2: The Relay, 0 of 3 stars", "space")
  expect heading(tab) == "Night 2 The Relay" and tab.is_visible("Demonstration")
}

test "P and the pause button both stop and resume the hunt, and leave Space to strike" {
  tab = start_hunt()
  tab.press("p")
  wait(1s)
  expect tab.is_visible("Paused") and tab.is_visible("870 inside")
  tab.click("Pause or resume")
  expect not tab.is_visible("Paused")
  tab.press("space")
  expect roster(tab) == ["Jade lunging", "Coral next"]
}

test "Space still works when a hunt ends with the focus on the pause button" {
  set_time_limit(2m)
  tab = start_small_hunt()
  tab.focus("Pause or resume")
  wait(48s)
  expect tab.is_visible("The cave is empty")
  tab.press("space")
  expect tab.is_visible("870 inside")
}

// The focus is on the big button, each tool, the Season button or the last night's button.
test "wherever the focus is when a hunt ends, the next Space does something" {
  set_time_limit(4m)
  tab = start_small_hunt()
  for until_cue in [2400ms, 1000ms, 2800ms] {
    wait(until_cue)
    tab.press("space")
  }

  match each(0..=6) {
    5 => tab.focus("Season")
    6 => tab.focus(css("nav button:nth-of-type(7)"))
    tools => for _ in 0..tools { tab.press("shift+tab") }
  }

  wait(2s)
  expect tab.is_visible("On to night 2")
  tab.press("space")
  effects = ["Start the hunt", "870 inside", "Unmute", "Back to the cave"]
  expect effects.count(effect => tab.is_visible(effect)) == 1
}

test "holding P down pauses once, and doesn't resume" {
  tab = start_hunt()
  tab.key_down("p")
  tab.key_repeat("p")
  tab.key_up("p")
  expect tab.is_visible("Paused")
}

test "restarting in the middle of a lunge begins the same night again" {
  tab = open_game()
  choose_night(tab, 5)
  for _ in 0..2 { tab.press("space") }
  wait(100ms)
  if each(true, false) { tab.press("r") } else { tab.click("Restart the night") }
  expect roster(tab) == ["Orchid next", "Coral hungry", "Jade hungry"]
  expect tab.is_visible("750 inside")
}

test "the help pauses the hunt, and keys pressed in it don't reach the game" {
  tab = start_hunt()
  if each(true, false) { tab.press("?") } else { tab.click("How to play") }
  tab.press("r")
  wait(1s)
  tab.press_in("Back to the cave", "space")
  expect tab.is_focused("Resume") and tab.is_visible("870 inside")
  expect roster(tab) == ["Jade next", "Coral hungry"]
}

test "muting outlasts a reload, and M undoes it" {
  tab = open_game()
  tab.click("Mute")
  tab.reload()
  expect tab.is_visible("Unmute")
  tab.press("m")
  expect tab.is_visible("Mute")
}

test "a game that's muted while saves are refused stays muted" {
  tab = open_game()
  tab.store(:local, "muted", each(none, "false"))
  tab.set_storage_full(true)
  tab.press("m")
  tab.hide()
  tab.store(:local, "records", `{"best":[[0,777]]}`)
  tab.show()
  wait(1s)
  expect tab.is_visible("Unmute")
}
