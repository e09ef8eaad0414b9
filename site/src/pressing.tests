import test_tabs { BrowserTab, css, open_blank_tab, wait }
import ./helpers {
  choose_night, heading, open_game, phone_with_waiting_run, roster, start_hunt, tally, win_night,
}
import ./rule_helpers { run_at }

with test_tabs

const picture = css("canvas")
const big_button = css("#the-button")

test "each way of pressing the button makes exactly one snake lunge" {
  set_time_limit(2m)
  tab = start_hunt()
  match each("space", "enter", "button", "picture") {
    "button" => tab.click("Strike")
    "picture" => tab.click(css("canvas"))
    key => tab.press(key)
  }

  expect roster(tab) == ["Jade lunging", "Coral next"]
}

test "a held key and a right click don't spend the next snake's turn" {
  tab = start_hunt()
  key = each("space", "enter")
  tab.key_down(key)
  tab.key_repeat(key)
  tab.key_up(key)
  tab.right_click(css("canvas"))
  expect roster(tab) == ["Jade lunging", "Coral next"]
}

test "a tap makes exactly one snake lunge" {
  tab = open_blank_tab()
  tab.add_touch_screen()
  tab.visit("/")
  tab.tap("Start the hunt")
  tab.tap("Strike")
  expect roster(tab) == ["Jade lunging", "Coral next"]
}

// Puts a finger on the target, slides it up that far, and lifts it.
fn slide(tab: BrowserTab, target: Str, pixels: F64) {
  tab.finger_down(target, 150.0, 60.0)
  tab.finger_move(target, 150.0, 60.0 - pixels)
  tab.finger_up()
}

fn pinch(tab: BrowserTab, target: Str) {
  tab.finger_down(target, 130.0, 40.0)
  tab.finger_down(target, 170.0, 40.0, finger: 2)
  tab.finger_move(target, 260.0, 40.0, finger: 2)
  tab.finger_up(finger: 2)
  tab.finger_up()
}

test "swipes and a pinch leave a waiting run alone, and a tap that slips starts it" {
  set_time_limit(2m)
  tab = phone_with_waiting_run()
  top = tab.bounding_box(picture).y
  slide(tab, picture, 100.0)
  expect tab.bounding_box(picture).y < top and tab.is_visible("Demonstration")
  slide(tab, big_button, 100.0)
  pinch(tab, picture)
  tab.reload()
  expect heading(tab) == "Season 42 Night 2 of 10"
  expect tab.is_visible("Demonstration") and tab.is_visible("934 in all")
  slide(tab, picture, 3.0)
  expect tab.is_visible("904 inside") and roster(tab) == ["Coral next", "Jade hungry"]
}

test "a finger strikes as it goes down, and only a tap resumes a paused hunt" {
  set_time_limit(2m)
  tab = phone_with_waiting_run()
  tab.tap(picture)
  tab.finger_down(picture, 150.0, 60.0)
  expect roster(tab) == ["Coral lunging", "Jade next"]
  tab.finger_up()
  expect roster(tab) == ["Coral lunging", "Jade next"]
  tab.tap("Pause or resume")
  slide(tab, picture, 100.0)
  expect tab.is_visible("Paused")
  tab.tap(picture)
  expect not tab.is_visible("Paused") and roster(tab) == ["Coral lunging", "Jade next"]
}

fn win_waiting_night(tab: BrowserTab) { _ = win_night(tab, run_at(42, 2, 634)) }

fn offer(tab: BrowserTab) -> Text { tab.texts(big_button).join("") }

test "unless a hunt is running, a tap is one press and no other gesture is any" {
  set_time_limit(4m)
  tab = phone_with_waiting_run()
  target = each(picture, big_button)
  phase = each("watching", "paused", "finished")
  if phase == "paused" {
    for key in ["space", "p"] { tab.press(key) }
  } else if phase == "finished" {
    win_waiting_night(tab)
    wait(1500ms)
  }

  before = offer(tab)
  for gesture in ["up", "short", "down", "sideways", "pinch", "interrupted"] {
    match gesture {
      "up" => slide(tab, target, 100.0)
      "short" => slide(tab, target, 25.0)
      "down" => slide(tab, target, -100.0)
      "pinch" => pinch(tab, target)
      "sideways" => {
        tab.finger_down(target, 150.0, 60.0)
        tab.finger_move(target, 50.0, 60.0)
        tab.finger_up()
      }
      else => {
        tab.finger_down(target, 150.0, 60.0)
        tab.cancel_touch()
      }
    }

    expect (gesture, offer(tab)) == (gesture, before)
  }

  slide(tab, target, 5.0)
  expect tab.is_visible(if phase == "finished" { "Start the hunt" } else { "Strike" })
  expect not tab.has_text(css(".roster"), "lunging")
}

test "a finger that's still down when the game moves on makes no press as it lifts" {
  set_time_limit(4m)
  tab = phone_with_waiting_run()
  target = each(picture, big_button)
  change = each("start", "pause", "result")
  if change == "pause" { tab.press("space") }
  if change == "result" { win_waiting_night(tab) }
  tab.finger_down(target, 150.0, 60.0)
  match change {
    "start" => tab.press("space")
    "pause" => tab.press("p")
    else => wait(1500ms)
  }

  before = (offer(tab), roster(tab))
  tab.finger_up()
  expect (offer(tab), roster(tab)) == before
}

test "a double click is two presses" {
  tab = open_game()
  tab.double_click(big_button)
  expect heading(tab) == "Night 1 The Feint" and tally(tab)[..2] == ["870 inside", "30 flying"]
  expect roster(tab) == ["Jade lunging", "Coral next"]
}

test "two fingers at once spend two snakes' turns, and no more as they lift" {
  tab = open_blank_tab()
  tab.add_touch_screen()
  tab.visit("/")
  choose_night(tab, 3)
  tab.tap(picture)
  tab.finger_down(picture, 130.0, 40.0)
  tab.finger_down(picture, 170.0, 40.0, finger: 2)
  expect roster(tab) == ["Jade lunging", "Indigo lunging", "Coral next"]
  for finger in [1, 2] { tab.finger_up(finger: finger) }
  expect roster(tab) == ["Jade lunging", "Indigo lunging", "Coral next"]
}

test "Space strikes with Alt held, but with Shift only as it's let go on the big button" {
  tab = open_game()
  choose_night(tab, 3)
  for key in ["space", "alt+space"] { tab.press(key) }
  expect tab.is_focused(big_button)
  for key in ["shift", "space"] { tab.key_down(key) }
  expect roster(tab) == ["Jade lunging", "Indigo next", "Coral hungry"]
  tab.key_up("space")
  expect roster(tab) == ["Jade lunging", "Indigo lunging", "Coral next"]
}
