import test_tabs { BrowserTab, css, wait }
import ./helpers { choose_night, open_game, start_hunt }
import ./bat { Bat }
import ./hunt { Hunt }
import ./nights
import ./world { Point }

with test_tabs

// The color at a place in the cave, as it's written in CSS.
fn color_at(tab: BrowserTab, x: F64, y: F64) -> Text {
  scale = tab.bounding_box(css("canvas")).width / 1200.0
  color = tab.color_at(css("canvas"), x * scale, y * scale)
  "#{color.r.hex(2)}{color.g.hex(2)}{color.b.hex(2)}"
}

const jade = "#58d68d"
const coral = "#ff7a63"

test "the snakes hang from the roof, each with its head a lunge above its target" {
  tab = start_hunt()
  wait(100ms)
  expect color_at(tab, 300.0, 10.0) == "#110d1c"
  expect color_at(tab, 470.0, 263.0) == jade and color_at(tab, 660.0, 143.0) == coral
}

test "the solid ring marks the target of the snake whose turn it is" {
  tab = start_hunt()
  wait(100ms)
  expect color_at(tab, 497.0, 360.0) == jade and color_at(tab, 687.0, 240.0) != coral
  tab.press("space")
  wait(1s)
  expect color_at(tab, 497.0, 360.0) != jade and color_at(tab, 687.0, 240.0) == coral
}

test "the ring fills clockwise as its snake climbs back" {
  tab = start_hunt()
  for _ in 0..2 { tab.press("space") }
  wait(1s)
  expect color_at(tab, 497.0, 360.0) == jade and color_at(tab, 443.0, 360.0) != jade
  wait(800ms)
  expect color_at(tab, 443.0, 360.0) == jade
}

// The stream is highest at Jade 4.1 seconds into the hunt, and low 3 seconds later. In between,
// a pup goes by, and the cue to bite takes the arrow's place.
test "the arrow in the ring points the way that a strike would bend the stream" {
  set_time_limit(2m)
  tab = start_hunt()
  wait(4100ms)
  expect color_at(tab, 470.0, 349.0) == "#ffffff" and color_at(tab, 470.0, 371.0) != "#ffffff"
  wait(3s)
  expect color_at(tab, 470.0, 349.0) != "#ffffff" and color_at(tab, 470.0, 371.0) == "#ffffff"
}

test "just after Jade's feint, Coral's ring shows what her own strike would do" {
  set_time_limit(2m)
  (night, feint_at, points_down) = each((4, 2900ms, true), (6, 3000ms, false))
  tab = open_game()
  choose_night(tab, night)
  tab.press("space")
  wait(feint_at)
  tab.press("space")
  wait(200ms)
  expect color_at(tab, 547.0, 235.0) == coral
  expect color_at(tab, 520.0, 224.0) != "#ffffff"
  expect (color_at(tab, 520.0, 246.0) == "#ffffff") == points_down
}

fn blue_at(tab: BrowserTab, x: F64, y: F64) -> Int {
  color_at(tab, x, y).bytes[5..].parse_digits(16) else panic("not a color")
}

test "the fourth night's waterfall is drawn just before Ivory, and on no other night" {
  tab = open_game()
  for number in 1..=7 {
    choose_night(tab, number)
    wait(100ms)
    is_bluer = blue_at(tab, 695.0, 460.0) > blue_at(tab, 725.0, 460.0) + 25
    expect is_bluer == (number == 4)
  }
}

// Whether a bat is clear of the throat, the snakes and every other bat.
fn is_in_the_clear(bat: Bat, hunt: Hunt) -> Bool {
  here = bat.position()
  crowd = hunt.colony.flying.count(other => {
    other.position().distance_to(here) < (if other.is_pup { 26.0 } else { 17.0 })
  })

  here.x > 170.0
    and (crowd == 1 or bat.is_pup)
    and hunt.snakes.all(snake => (snake.head().x - here.x).abs() > 35.0)
}

test "bats are drawn where the rules have them: dark if calm, gold if startled, pale if pups" {
  set_time_limit(2m)
  tab = open_game()
  tab.resize(1600, 1100)
  choose_night(tab, 3)
  tab.press("space")
  wait(3s)
  tab.press("space")
  wait(500ms)

  var hunt = Hunt(nights.all[2].cave), colors = Set<Text>()
  for _ in 0..75 + 180 { hunt.advance() }
  expect hunt.strike()
  for _ in 0..30 { hunt.advance() }
  for bat in hunt.colony.flying {
    if not is_in_the_clear(bat, hunt) { continue }
    color = if bat.is_pup { "#e2f8ff" } else if bat.is_startled() { "#ffce4a" } else { "#150e22" }
    expect color_at(tab, bat.position().x, bat.position().y) == color
    colors.add(color)
  }

  expect colors.size == 3
}

// How much light a color gives, from 0 to 1, as WCAG measures it.
fn luminance(color: Str) -> F64 {
  [(1, 0.2126), (3, 0.7152), (5, 0.0722)].sum(((at, weight)) => {
    channel = color.bytes[at..at + 2].parse_digits(16) else panic("not a color")
    weight * ((F64(channel) / 255.0 + 0.055) / 1.055).pow(2.4)
  })
}

// WCAG asks for a contrast of 3 to 1 in a graphic.
test "on a phone, calm bats stand out against the wall from the first bat to the last" {
  set_time_limit(2m)
  tab = open_game()
  tab.resize(390, 700)
  choose_night(tab, 3)
  tab.press("space")
  seconds = each(1, 34)
  wait(1s * seconds)

  var hunt = Hunt(nights.all[2].cave), contrasts = List<F64>()
  for _ in 0..75 + 60 * seconds { hunt.advance() }
  for x in [130.0, 190.0, 250.0, 310.0] {
    for y in [270.0, 310.0, 350.0, 390.0, 430.0] {
      if hunt.colony.flying.any(bat => bat.position().distance_to(Point { x, y }) < 28.0) {
        continue
      }

      contrasts.push((luminance(color_at(tab, x, y)) + 0.05) / (luminance("#150e22") + 0.05))
    }
  }

  expect contrasts.size >= 8 and contrasts.min() is some(least) and least >= 3.5
}
