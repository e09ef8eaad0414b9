// What's in the air. Each is drawn from the rule that it stands for, so a night can't show a
// waterfall or a mist that the bats ignore.
import browser
import ../hunt { Cave }
import ../world { Point, height, mix, scatter, width }
import ./brush { Pen, glow, rgb }

const water = rgb(190, 228, 255)
const haze = rgb(226, 216, 240)

pub fn draw(pen: Pen, cave: Cave, seconds: F64) {
  if cave.sight.waterfall is some(x) { draw_waterfall(pen, x, seconds) }
  if cave.sight.range < 100.0 { draw_mist(pen, seconds) }
  if cave.stream.speed > 200.0 { draw_wind(pen, seconds) }
}

// The water is drawn to the left of `edge`, which is where a bat comes out of it and can see.
fn draw_waterfall(pen: Pen, edge: F64, seconds: F64) {
  breadth = 40.0
  pen.fill_style = water.css(0.2)
  for inset in [0.0, 5.0] {
    pen.fill_rect(edge - breadth + inset, 0, breadth - 2.0 * inset, height)
  }

  pen.fill_style = water.css(0.4)
  for i in 0..70 {
    x = edge - 2.0 - (breadth - 2.0) * scatter(i, 20)
    fallen = (scatter(i, 21) + 0.55 * seconds).floor_mod(1.0)
    pen.fill_rect(x, height * fallen * fallen, 1.8, mix(15.0, 110.0, fallen))
  }

  for i in -2..=2 {
    spray = Point { x: edge - breadth / 2.0 + 20.0 * F64(i), y: height - 20.0 }
    glow(pen, spray, 55.0 + 10.0 * (4.0 * seconds + 2.0 * F64(i)).sin(), water, 0.45)
  }
}

fn draw_mist(pen: Pen, seconds: F64) {
  for i in 0..5 {
    pen.save()
    pen.translate(620.0 + 260.0 * (0.12 * seconds + 2.4 * F64(i)).sin(), 190.0 + 85.0 * F64(i))
    pen.scale(1, 0.2)
    glow(pen, Point { x: 0.0, y: 0.0 }, 560.0, haze, 0.5)
    pen.restore()
  }
}

fn draw_wind(pen: Pen, seconds: F64) {
  pen.stroke_style = haze.css(0.25)
  pen.line_width = 1.5
  pen.begin_path()
  for i in 0..22 {
    x = (width * scatter(i, 22) + mix(500.0, 800.0, scatter(i, 23)) * seconds).floor_mod(width)
    y = mix(110.0, 540.0, scatter(i, 24)) + 14.0 * (x / 130.0).sin()
    pen.move_to(x - 130.0, y)
    pen.bezier_curve_to(x - 80.0, y - 8.0, x - 50.0, y + 8.0, x, y - 2.0)
  }

  pen.stroke()
}
