import test_tabs { BrowserTab, css, open_blank_tab, wait }
import ./helpers {
  follow_the_coach, heading, open_game, phone_with_waiting_run, roster, start_hunt,
  start_small_hunt, tally, win_night,
}
import ./rule_helpers { run_at }

with test_tabs

test "the page opens on a demonstration, which gives way to the hunt" {
  tab = open_game()
  expect tab.is_visible("Demonstration")
  expect heading(tab) == "Night 1 The Feint"
  tab.click("Start the hunt")
  expect not tab.is_visible("Demonstration")
  expect roster(tab) == ["Jade next", "Coral hungry"]
}

test "each way of pressing the button makes exactly one snake lunge" {
  set_time_limit(2m)
  tab = start_hunt()
  match each("space", "enter", "button", "picture") {
    "button" => tab.click("Strike")
    "picture" => tab.click(css("canvas"))
    key => tab.press(key)
  }

  expect roster(tab) == ["Jade lunging", "Coral next"]
}

test "a tap makes exactly one snake lunge" {
  tab = open_blank_tab()
  tab.add_touch_screen()
  tab.visit("/")
  tab.tap("Start the hunt")
  tab.tap("Strike")
  expect roster(tab) == ["Jade lunging", "Coral next"]
}

const picture = css("canvas")
const big_button = css("#the-button")

// Puts a finger on the target, slides it up that far, and lifts it.
fn slide(tab: BrowserTab, target: Str, pixels: F64) {
  tab.finger_down(target, 150.0, 60.0)
  tab.finger_move(target, 150.0, 60.0 - pixels)
  tab.finger_up()
}

fn pinch(tab: BrowserTab, target: Str) {
  tab.finger_down(target, 130.0, 40.0)
  tab.finger_down(target, 170.0, 40.0, finger: 2)
  tab.finger_move(target, 260.0, 40.0, finger: 2)
  tab.finger_up(finger: 2)
  tab.finger_up()
}

test "swipes and a pinch leave a waiting run alone, and a tap that slips starts it" {
  set_time_limit(2m)
  tab = phone_with_waiting_run()
  top = tab.bounding_box(picture).y
  slide(tab, picture, 100.0)
  expect tab.bounding_box(picture).y < top and tab.is_visible("Demonstration")
  slide(tab, big_button, 100.0)
  pinch(tab, picture)
  tab.reload()
  expect heading(tab) == "Season 42 Night 2 of 10"
  expect tab.is_visible("Demonstration") and tab.is_visible("934 in all")
  slide(tab, picture, 3.0)
  expect tab.is_visible("904 inside") and roster(tab) == ["Coral next", "Jade hungry"]
}

test "a finger strikes as it goes down, and only a tap resumes a paused hunt" {
  set_time_limit(2m)
  tab = phone_with_waiting_run()
  tab.tap(picture)
  tab.finger_down(picture, 150.0, 60.0)
  expect roster(tab) == ["Coral lunging", "Jade next"]
  tab.finger_up()
  expect roster(tab) == ["Coral lunging", "Jade next"]
  tab.tap("Pause or resume")
  slide(tab, picture, 100.0)
  expect tab.is_visible("Paused")
  tab.tap(picture)
  expect not tab.is_visible("Paused") and roster(tab) == ["Coral lunging", "Jade next"]
}

fn win_waiting_night(tab: BrowserTab) { _ = win_night(tab, run_at(42, 2, 634)) }

fn offer(tab: BrowserTab) -> Text { tab.texts(big_button).join("") }

test "unless a hunt is running, a tap is one press and no other gesture is any" {
  set_time_limit(4m)
  tab = phone_with_waiting_run()
  target = each(picture, big_button)
  phase = each("watching", "paused", "finished")
  if phase == "paused" {
    for key in ["space", "p"] { tab.press(key) }
  } else if phase == "finished" {
    win_waiting_night(tab)
    wait(1500ms)
  }

  before = offer(tab)
  for gesture in ["up", "short", "down", "sideways", "pinch", "interrupted"] {
    match gesture {
      "up" => slide(tab, target, 100.0)
      "short" => slide(tab, target, 25.0)
      "down" => slide(tab, target, -100.0)
      "pinch" => pinch(tab, target)
      "sideways" => {
        tab.finger_down(target, 150.0, 60.0)
        tab.finger_move(target, 50.0, 60.0)
        tab.finger_up()
      }
      else => {
        tab.finger_down(target, 150.0, 60.0)
        tab.cancel_touch()
      }
    }

    expect (gesture, offer(tab)) == (gesture, before)
  }

  slide(tab, target, 5.0)
  expect tab.is_visible(if phase == "finished" { "Start the hunt" } else { "Strike" })
  expect not tab.has_text(css(".roster"), "lunging")
}

test "a finger that's still down when the game moves on makes no press as it lifts" {
  set_time_limit(4m)
  tab = phone_with_waiting_run()
  target = each(picture, big_button)
  change = each("start", "pause", "result")
  if change == "pause" { tab.press("space") }
  if change == "result" { win_waiting_night(tab) }
  tab.finger_down(target, 150.0, 60.0)
  match change {
    "start" => tab.press("space")
    "pause" => tab.press("p")
    else => wait(1500ms)
  }

  before = (offer(tab), roster(tab))
  tab.finger_up()
  expect (offer(tab), roster(tab)) == before
}

test "a held key and a right click don't spend the next snake's turn" {
  tab = start_hunt()
  key = each("space", "enter")
  tab.key_down(key)
  tab.key_repeat(key)
  tab.key_up(key)
  tab.right_click(css("canvas"))
  expect roster(tab) == ["Jade lunging", "Coral next"]
}

test "a snake can't strike again until it has climbed back" {
  tab = start_hunt()
  for _ in 0..2 { tab.press("space") }
  wait(1s)
  tab.click("Climbing back…")
  expect roster(tab) == ["Jade climbing", "Coral climbing"]
  wait(1s)
  expect roster(tab) == ["Jade next", "Coral hungry"] and tab.is_visible("Strike")
}

test "hiding the tab pauses the hunt until it's resumed" {
  tab = start_hunt()
  tab.hide()
  tab.show()
  wait(1s)
  expect tab.is_visible("Paused")

  // The hunt began 1.25 seconds in, at 24 bats a second.
  expect tally(tab) == ["870 inside", "30 flying", "0 caught", "0 escaped", "900 in all"]
  tab.click("Resume")
  wait(1s)
  expect not tab.is_visible("Paused")
  expect tally(tab)[..2] == ["846 inside", "54 flying"]
  whole = tab.bounding_box(css(".bar")).width
  shares = ["inside", "flying"].map(part => tab.bounding_box(css(".bar .{part}")).width / whole)
  expect shares[0].is_near(0.94, 0.001) and shares[1].is_near(0.06, 0.001)
}

test "a hunt with no strikes ends with every bat gone, and can be tried again" {
  set_time_limit(2m)
  tab = start_small_hunt()
  wait(48s)
  expect tab.texts(css(".banner > *")) == ["The cave is empty", "2 snakes go hungry tonight."]
  expect tally(tab) == ["0 inside", "0 flying", "0 caught", "900 escaped", "900 in all"]
  tab.click("Hunt again")
  expect tally(tab)[0] == "870 inside" and tab.count(css(".banner")) == 0
}

test "a lost night counts only the snakes that went hungry, and earns nothing" {
  set_time_limit(2m)
  tab = start_small_hunt()
  while not tab.is_visible("Feint!") { wait(100ms) }
  tab.press("space")
  while not tab.is_visible("Now!") { wait(100ms) }
  tab.press("space")
  wait(48s)
  expect roster(tab) == ["Jade hungry", "Coral fed"]
  expect tab.texts(css(".banner > *")) == ["The cave is empty", "1 snake goes hungry tonight."]
  expect tally(tab) == ["0 inside", "0 flying", "1 caught", "899 escaped", "900 in all"]
  expect tab.stored(:local, "records") is none
}

// Jade's pup is the 108th bat, so it leaves at 4.5 seconds, and it takes 3 more to reach her ring.
// In those 7.5 seconds, 180 of the 900 have left.
test "following the coach feeds both snakes, and leads to the next night" {
  set_time_limit(2m)
  tab = start_hunt()
  follow_the_coach(tab)
  expect roster(tab) == ["Jade fed", "Coral fed"] and tally(tab)[2] == "2 caught"
  expect tab.is_visible("Every snake is fed")
  expect tab.is_visible("It took 3 strikes, with 720 bats to spare.")
  tab.press("space")
  expect tab.is_visible("Every snake is fed")
  wait(1500ms)
  tab.click("On to night 2")
  expect heading(tab) == "Night 2 The Relay" and tab.is_visible("Demonstration")
}
