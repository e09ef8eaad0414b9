// How the page fits a phone or a small window.
import test_tabs { BoundingBox, css, open_blank_tab, wait }
import ./helpers { choose_night, open_game, small_game, store_waiting_run }

with test_tabs

test "the fullest night fits a phone, with the button in reach" {
  tab = open_game()
  choose_night(tab, 7)
  (width, height) = each((320, 640), (390, 640), (667, 375), (844, 390))
  tab.resize(width, height)
  button = tab.bounding_box("Start the hunt")
  expect not tab.overflows_horizontally(css("html")) and button.y + button.height <= F64(height)
}

test "on half of a phone's screen, the picture is still as wide as the window" {
  tab = open_game()
  tab.resize(390, 360)
  expect tab.bounding_box(css("canvas")).width == 390.0
}

fn overlap(one: BoundingBox, other: BoundingBox) -> Bool {
  across = min(one.x + one.width, other.x + other.width) - max(one.x, other.x)
  down = min(one.y + one.height, other.y + other.height) - max(one.y, other.y)
  across > 0.5 and down > 0.5
}

test "in any window from 320 by 256 up, the picture can be seen and each control can be tapped" {
  set_time_limit(2m)
  tab = open_blank_tab()
  if each(false, true) { tab.add_touch_screen() }
  tab.visit("/")
  tab.set_frame_rate(10)
  for width in [320, 390, 480, 559, 560, 704, 705, 801, 928, 929, 1280] {
    for height in [256, 360, 512, 513, 609, 800] {
      tab.resize(width, height)
      choose_night(tab, 7)  // This gives the big button the focus, which may scroll the page.
      picture = tab.bounding_box(css("canvas"))
      expect picture.width >= 280.0 and picture.y >= 0.0
      controls = tab.bounding_boxes(css("header :is(button, input)"))
      expect controls.size == 14 and controls.all(it => it.width >= 24.0)
      for i, one in controls { expect not controls[..i].any(other => overlap(one, other)) }
      expect not tab.overflows_horizontally(css("html"))
    }
  }
}

test "in any window from 320 by 256 up, a season opens with its picture in view" {
  set_time_limit(2m)
  tab = open_game()
  for width in [320, 559, 560, 801, 929] {
    for height in [256, 360, 513, 609] {
      tab.resize(width, height)
      tab.click("Season")
      picture = tab.bounding_box(css("canvas"))
      expect picture.width >= 280.0 and picture.y >= 0.0
      expect not tab.overflows_horizontally(css("html"))
    }
  }
}

test "a carried-on run's line is in view and clear of the button, even in the smallest windows" {
  set_time_limit(2m)
  tab = small_game()
  for (width, height) in [(320, 256), (390, 360), (560, 256), (667, 375), (320, 640), (929, 513)] {
    tab.resize(width, height)
    store_waiting_run(tab, 42, 10, 3600)
    tab.reload()
    wait(200ms)
    (line, button) = (tab.bounding_box(css(".news")), tab.bounding_box("Start the hunt"))
    expect line.x >= 0.0 and line.y >= 0.0 and line.y + line.height <= F64(height)
    expect line.y + line.height <= button.y or line.x + line.width <= button.x
  }
}
