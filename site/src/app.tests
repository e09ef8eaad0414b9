import test_tabs { TestColor, css, open_tab, wait }

with test_tabs

test "the picture has dark rock overhead, and a sunset beyond it" {
  tab = open_tab("/")
  wait(100ms)
  expect tab.color_at(css("canvas"), 300.0, 10.0).r < 30
  expect tab.color_at(css("canvas"), 1040.0, 380.0).r > 200
}

test "each snake hangs in its own color, with its head a lunge above its target" {
  tab = open_tab("/")
  wait(100ms)
  expect tab.color_at(css("canvas"), 470.0, 262.0)
    == TestColor { r: 0x58, g: 0xd6, b: 0x8d, a: 255 }
  expect tab.color_at(css("canvas"), 660.0, 142.0)
    == TestColor { r: 0xff, g: 0x7a, b: 0x63, a: 255 }
}
