// The view from the cave. `dusk` runs from 0 to 1 as the cave empties, so the sun is the clock.
import browser
import ../world { Point, ease, height, mix, scatter, width }
import ./brush { Pen, disc, glow, polygon, rgb }

const far_hills = ridge(520.0, 120.0, 61.0)
const near_hills = ridge(560.0, 85.0, 43.0)

pub fn draw(pen: Pen, dusk: F64, seconds: F64) {
  air = pen.create_linear_gradient(0, 0, 0, 540)
  air.add_color_stop(0, rgb(52, 62, 128).toward(rgb(20, 26, 70), dusk).css())
  air.add_color_stop(0.45, rgb(126, 92, 158).toward(rgb(58, 66, 128), dusk).css())
  air.add_color_stop(0.78, rgb(214, 112, 128).toward(rgb(92, 84, 146), dusk).css())
  air.add_color_stop(1, rgb(255, 170, 104).toward(rgb(168, 98, 124), dusk).css())
  pen.fill_style = air
  pen.fill_rect(0, 0, width, height)

  draw_stars(pen, dusk, seconds)
  draw_sun(pen, dusk)
  draw_clouds(pen, dusk, seconds)
  pen.fill_style = rgb(158, 84, 122).toward(rgb(66, 58, 112), dusk).css()
  polygon(pen, far_hills)
  pen.fill_style = rgb(104, 58, 106).toward(rgb(44, 42, 88), dusk).css()
  polygon(pen, near_hills)
  draw_forest(pen, dusk)
}

// The outline of a range of limestone towers.
fn ridge(foot: F64, rise: F64, spacing: F64) -> List<Point> {
  peaks = List.filled_by(201, i => {
    x = F64(i) * 6.0
    tower = (x / spacing + 0.8 * (x / 97.0).sin()).sin().powi(2).pow(0.7)
    Point {
      x,
      y: foot - rise * tower * (0.6 + 0.35 * (x / 140.0 + rise).sin()) + 3.0 * scatter(i, 4),
    }
  })

  peaks + [Point { x: width, y: height }, Point { x: 0.0, y: height }]
}

fn draw_stars(pen: Pen, dusk: F64, seconds: F64) {
  for i in 0..90 {
    star = Point { x: mix(300.0, width, scatter(i, 5)), y: 330.0 * scatter(i, 6) }
    twinkle = 0.7 + 0.3 * (seconds * 2.0 + F64(i)).sin()
    pen.fill_style = rgb(255, 248, 235).css(twinkle * ease(dusk - star.y / 500.0, -0.3, 0.5))
    disc(pen, star, mix(0.5, 1.3, scatter(i, 7)))
  }
}

fn draw_sun(pen: Pen, dusk: F64) {
  sun = Point { x: mix(985.0, 998.0, dusk), y: mix(435.0, 565.0, dusk) }
  glow(pen, sun, 300.0, rgb(255, 186, 112), 0.65 - 0.4 * dusk)
  pen.fill_style = rgb(255, 238, 190).toward(rgb(255, 130, 86), dusk).css()
  disc(pen, sun, 36.0)
}

fn draw_clouds(pen: Pen, dusk: F64, seconds: F64) {
  for i in 0..7 {
    x = (width * scatter(i, 8) + seconds * 3.0).floor_mod(width + 250.0)
    pen.save()
    pen.translate(x, 150.0 + 45.0 * F64(i))
    pen.scale(1, 0.07)
    glow(pen, Point { x: 0.0, y: 0.0 }, 240.0, rgb(255, 184, 170), 0.34 - 0.24 * dusk)
    pen.restore()
  }
}

fn draw_forest(pen: Pen, dusk: F64) {
  pen.fill_style = rgb(54, 36, 76).toward(rgb(26, 26, 58), dusk).css()
  pen.fill_rect(0, 580, width, height - 580.0)
  for i in 0..70 {
    crown = Point { x: 300.0 + 13.0 * F64(i), y: mix(566.0, 586.0, scatter(i, 9)) }
    disc(pen, crown, mix(14.0, 24.0, scatter(i, 10)))
  }
}
