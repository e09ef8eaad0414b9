import test_tabs { BrowserTab, css, wait }
import ./helpers { start_hunt }

with test_tabs

// The color at a place in the cave, as it's written in CSS.
fn color_at(tab: BrowserTab, x: F64, y: F64) -> Text {
  scale = tab.bounding_box(css("canvas")).width / 1200.0
  color = tab.color_at(css("canvas"), x * scale, y * scale)
  "#{color.r.hex(2)}{color.g.hex(2)}{color.b.hex(2)}"
}

const jade = "#58d68d"
const coral = "#ff7a63"

test "the snakes hang from the roof, each with its head a lunge above its target" {
  tab = start_hunt()
  wait(100ms)
  expect color_at(tab, 300.0, 10.0) == "#110d1c"
  expect color_at(tab, 470.0, 263.0) == jade and color_at(tab, 660.0, 143.0) == coral
}
