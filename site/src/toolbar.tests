import test_tabs { BoundingBox, css, open_blank_tab, wait }
import ./helpers {
  choose_night, follow_the_coach, heading, open_game, roster, small_game, stars_shown, start_hunt,
  start_small_hunt,
}

with test_tabs

test "choosing a night in the middle of a hunt shows it afresh, and Space then starts it" {
  tab = start_hunt()
  tab.press("space")
  choose_night(tab, 3)
  expect heading(tab) == "Night 3 High and Low"
  expect tab.name_of(css("nav [aria-pressed=true]")) == "Night 3: High and Low, 0 of 3 stars"
  tab.press("space")
  expect roster(tab) == ["Jade next", "Indigo hungry", "Coral hungry"]
  expect tab.is_visible("810 inside") and tab.is_visible("840 in all")
}

test "Space on a night's button chooses it, and doesn't strike" {
  tab = start_hunt()
  tab.press_in("Night 2: The Relay, 0 of 3 stars", "space")
  expect heading(tab) == "Night 2 The Relay" and tab.is_visible("Demonstration")
}

test "a win earns stars, which join another tab's and outlast a reload" {
  set_time_limit(2m)
  tab = start_hunt()
  tab.store(:local, "records", `{"best":[[1,250],[3,10]]}`, is_heard: false)
  follow_the_coach(tab)
  expect tab.count(css(".banner .earned")) == 3
  expect tab.is_visible("Three stars take 600. Your best is 720.")
  tab.reload()
  expect stars_shown(tab) == [3, 2, 0, 1, 0, 0, 0]
}

test "a slower win shows its own result beside the best, and doesn't replace it" {
  set_time_limit(2m)
  tab = start_hunt()
  tab.store(:local, "records", `{"best":[[0,777]]}`)
  follow_the_coach(tab)
  expect tab.is_visible("It took 3 strikes, with 720 bats to spare.")
  expect tab.is_visible("Three stars take 600. Your best is 777.")
}

// Two stars take 300 bats to spare.
test "a late win shows the stars that it earned, even beside a better record" {
  set_time_limit(2m)
  tab = start_small_hunt()
  tab.store(:local, "records", `{"best":[[0,777]]}`)
  wait(12s)
  follow_the_coach(tab)
  expect tab.is_visible("It took 3 strikes, with 253 bats to spare.")
  expect tab.count(css(".banner .earned")) == 1 and stars_shown(tab)[0] == 3
}

test "a win is recorded for its own night, and for no other" {
  set_time_limit(2m)
  tab = small_game()
  choose_night(tab, 2)
  tab.press("space")
  follow_the_coach(tab)
  expect tab.is_visible("Every snake is fed")
  tab.reload()
  expect stars_shown(tab) == [0, 3, 0, 0, 0, 0, 0]
}

test "a demonstration's win earns nothing" {
  set_time_limit(2m)
  tab = open_game()
  wait(6s)
  expect roster(tab) == ["Jade fed", "Coral fed"]
  expect stars_shown(tab) == [0; 7] and tab.count(css(".banner")) == 0
}

test "records that can't be read count as none" {
  tab = open_game()
  tab.store(:local, "records", "bats")
  tab.reload()
  expect stars_shown(tab) == [0; 7] and tab.is_visible("Start the hunt")
}

test "P and the pause button both stop and resume the hunt, and leave Space to strike" {
  tab = start_hunt()
  tab.press("p")
  wait(1s)
  expect tab.is_visible("Paused") and tab.is_visible("870 inside")
  tab.click("Pause or resume")
  expect not tab.is_visible("Paused")
  tab.press("space")
  expect roster(tab) == ["Jade lunging", "Coral next"]
}

test "Space still works when a hunt ends with the focus on the pause button" {
  set_time_limit(2m)
  tab = start_small_hunt()
  tab.focus("Pause or resume")
  wait(48s)
  expect tab.is_visible("The cave is empty")
  tab.press("space")
  expect tab.is_visible("870 inside")
}

// The focus is on the big button, each tool, the Season button or the last night's button.
test "wherever the focus is when a hunt ends, the next Space does something" {
  set_time_limit(4m)
  tab = start_small_hunt()
  for until_cue in [2400ms, 1000ms, 2800ms] {
    wait(until_cue)
    tab.press("space")
  }

  match each(0..=6) {
    5 => tab.focus("Season")
    6 => tab.focus(css("nav button:nth-of-type(7)"))
    tools => for _ in 0..tools { tab.press("shift+tab") }
  }

  wait(2s)
  expect tab.is_visible("On to night 2")
  tab.press("space")
  effects = ["Start the hunt", "870 inside", "Unmute", "Back to the cave"]
  expect effects.count(effect => tab.is_visible(effect)) == 1
}

test "holding P down pauses once, and doesn't resume" {
  tab = start_hunt()
  tab.key_down("p")
  tab.key_repeat("p")
  tab.key_up("p")
  expect tab.is_visible("Paused")
}

test "restarting in the middle of a lunge begins the same night again" {
  tab = open_game()
  choose_night(tab, 5)
  for _ in 0..2 { tab.press("space") }
  wait(100ms)
  if each(true, false) { tab.press("r") } else { tab.click("Restart the night") }
  expect roster(tab) == ["Orchid next", "Coral hungry", "Jade hungry"]
  expect tab.is_visible("750 inside")
}

test "the help pauses the hunt, and keys pressed in it don't reach the game" {
  tab = start_hunt()
  if each(true, false) { tab.press("?") } else { tab.click("How to play") }
  tab.press("r")
  wait(1s)
  tab.press_in("Back to the cave", "space")
  expect tab.is_focused("Resume") and tab.is_visible("870 inside")
  expect roster(tab) == ["Jade next", "Coral hungry"]
}

test "muting outlasts a reload, and M undoes it" {
  tab = open_game()
  tab.click("Mute")
  tab.reload()
  expect tab.is_visible("Unmute")
  tab.press("m")
  expect tab.is_visible("Mute")
}

test "a game that's muted while saves are refused stays muted" {
  tab = open_game()
  tab.store(:local, "muted", each(none, "false"))
  tab.set_storage_full(true)
  tab.press("m")
  tab.hide()
  tab.store(:local, "records", `{"best":[[0,777]]}`)
  tab.show()
  wait(1s)
  expect tab.is_visible("Unmute")
}

test "the fullest night fits a phone, with the button in reach" {
  tab = open_game()
  choose_night(tab, 7)
  (width, height) = each((320, 640), (390, 640), (667, 375), (844, 390))
  tab.resize(width, height)
  button = tab.bounding_box("Start the hunt")
  expect not tab.overflows_horizontally(css("html")) and button.y + button.height <= F64(height)
}

test "on half of a phone's screen, the picture is still as wide as the window" {
  tab = open_game()
  tab.resize(390, 360)
  expect tab.bounding_box(css("canvas")).width == 390.0
}

fn overlap(one: BoundingBox, other: BoundingBox) -> Bool {
  across = min(one.x + one.width, other.x + other.width) - max(one.x, other.x)
  down = min(one.y + one.height, other.y + other.height) - max(one.y, other.y)
  across > 0.5 and down > 0.5
}

test "in any window from 320 by 256 up, the picture can be seen and each control can be tapped" {
  set_time_limit(2m)
  tab = open_blank_tab()
  if each(false, true) { tab.add_touch_screen() }
  tab.visit("/")
  tab.set_frame_rate(10)
  for width in [320, 390, 480, 559, 560, 704, 705, 801, 928, 929, 1280] {
    for height in [256, 360, 512, 513, 609, 800] {
      tab.resize(width, height)
      choose_night(tab, 7)  // This gives the big button the focus, which may scroll the page.
      picture = tab.bounding_box(css("canvas"))
      expect picture.width >= 280.0 and picture.y >= 0.0
      controls = tab.bounding_boxes(css("header :is(button, input)"))
      expect controls.size == 14 and controls.all(it => it.width >= 24.0)
      for i, one in controls { expect not controls[..i].any(other => overlap(one, other)) }
      expect not tab.overflows_horizontally(css("html"))
    }
  }
}

test "nothing breaks under random use" {
  set_time_limit(2m)
  open_game().run_random_steps(40)
}
