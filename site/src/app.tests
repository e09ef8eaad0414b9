import test_tabs { css, open_tab, wait }

with test_tabs

test "the picture has dark rock overhead, and a sunset beyond it" {
  tab = open_tab("/")
  wait(100ms)
  expect tab.color_at(css("canvas"), 300.0, 10.0).r < 30
  expect tab.color_at(css("canvas"), 1040.0, 380.0).r > 200
}
