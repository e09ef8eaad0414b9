// The cave itself: the far wall that the bats fly out of, and the roof and floor that frame them.
import browser
import math { pi }
import ../stream { throat }
import ../world { Point, ease, height, mix, scatter, width }
import ./brush { Pen, glow, polygon, rgb }

const stone = rgb(17, 13, 28)
const lip = 1090.0

const arches = List.filled_by(6, depth => arch(depth))
const roof = edge(0.0, lip, roof_at, 42.0)
const floor = edge(height, width, floor_at, -34.0)

pub fn roof_at(x: F64) -> F64 {
  46.0
    + 250.0 * (1.0 - ease(x, -130.0, 290.0))
    + 7.0 * (x / 70.0).sin()
    - 70.0 * ease(x, 980.0, lip)
}

fn floor_at(x: F64) -> F64 {
  604.0 - 130.0 * (1.0 - ease(x, -100.0, 520.0)) + 6.0 * (x / 55.0).sin()
}

// A rough edge of rock, with a spike here and there, closed along the line `base`.
fn edge(base: F64, length: F64, level_at: fn(F64) -> F64, spike: F64) -> List<Point> {
  corners = List.filled_by(141, i => {
    x = length * F64(i) / 140.0
    Point { x, y: level_at(x) + 5.0 * scatter(i, 11) + spike * scatter(i, 12).powi(9) }
  })

  corners + [Point { x: length, y: base }, Point { x: 0.0, y: base }]
}

// One rib of the tunnel. The deeper ones are smaller.
fn arch(depth: Int) -> List<Point> {
  reach = 350.0 * 0.76.powi(depth)
  List.filled_by(49, i => {
    angle = pi * (F64(i) / 48.0 - 0.5)
    ragged =
      reach * (1.0 + 0.05 * scatter(i, depth) + 0.05 * (angle * 7.0 + F64(depth) * 2.0).sin())
    Point { x: ragged * angle.cos(), y: throat.y + 1.35 * ragged * angle.sin() }
  })
}

// The first snake has to judge dark bats against the wall, so it's lit all evening where they fly.
pub fn draw_tunnel(pen: Pen, dusk: F64) {
  lit = rgb(172, 118, 144).toward(rgb(134, 126, 182), dusk)
  for depth, rib in arches {
    shade = pen.create_linear_gradient(0, 0, 0, height)
    color = lit.toward(stone, F64(depth) / 18.0)
    shade.add_color_stop(0, color.toward(stone, 0.9).css())
    shade.add_color_stop(0.42, color.css())
    shade.add_color_stop(0.74, color.css())
    shade.add_color_stop(1, color.toward(stone, 0.8).css())
    pen.fill_style = shade
    polygon(pen, rib)
  }
}

pub fn draw_frame(pen: Pen, seconds: F64) {
  // Bats come into being at the throat, so the dark there has to cover them.
  glow(pen, throat, 110.0, stone, 1.0)
  for i in 0..9 { draw_creeper(pen, i, seconds) }
  pen.fill_style = stone.css()
  polygon(pen, roof)
  polygon(pen, floor)
  for i, x in [560.0, 880.0, 1130.0, 1190.0] { draw_fern(pen, x, 38.0 + 16.0 * F64(i), seconds) }
}

// The creepers hang at the lip, clear of the snakes, so that none is mistaken for one.
fn draw_creeper(pen: Pen, number: Int, seconds: F64) {
  root = 992.0 + 10.0 * F64(number)
  leaves = mix(5.0, 20.0, scatter(number, 13)).to_int_clamped(5, 20)
  pen.fill_style = stone.css()
  for leaf in 0..leaves {
    drop = 7.0 * F64(leaf)
    x = root + drop * 0.06 * (seconds * 0.9 + F64(number)).sin()
    side = if leaf % 2 == 0 { 1.0 } else { -1.0 }
    pen.begin_path()
    pen.ellipse(x + 2.0 * side, roof_at(root) + drop, 2.4, 6.5, -0.6 * side, 0, 2.0 * pi)
    pen.fill()
  }
}

fn draw_fern(pen: Pen, x: F64, size: F64, seconds: F64) {
  y = floor_at(x) + 8.0
  for frond in -4..=4 {
    lean = 0.3 * F64(frond) + 0.03 * (seconds + x).sin()
    tip = Point { x: x + 1.2 * size * lean.sin(), y: y - size * lean.cos() }
    pen.begin_path()
    pen.move_to(x - 3.0, y)
    pen.quadratic_curve_to(mix(x, tip.x, 0.3), tip.y - 0.22 * size, tip.x, tip.y)
    pen.quadratic_curve_to(mix(x, tip.x, 0.45), tip.y, x + 3.0, y)
    pen.fill()
  }
}
