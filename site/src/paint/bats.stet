// The bats. A calm one is a silhouette, a startled one is gold, and a pup is small and pale.
import browser
import ../bat { Bat }
import ../sight { Sight }
import ../world { Point, mix, scatter }
import ./brush { Pen, glow, rgb }

const gold = "#ffce4a"
const shadow = "#150e22"
const frost = rgb(226, 248, 255)

pub fn draw(pen: Pen, bats: [Bat], part_of_tick: F64) {
  pen.stroke_style = "#5a2430"
  pen.line_width = 0.7
  for bat in bats {
    if bat.is_pup { continue }
    pen.fill_style = if bat.is_startled() { gold } else { shadow }
    draw_bat(pen, bat, place_of(bat, part_of_tick), 0.95 + 0.15 * bat.course.flutter_phase.sin())
  }

  // Pups go on top, so that the crowd never hides one.
  for bat in bats {
    if not bat.is_pup { continue }
    here = place_of(bat, part_of_tick)
    glow(pen, here, 24.0, frost, 0.45)
    pen.fill_style = frost.css()
    draw_bat(pen, bat, here, 0.8)
  }
}

// The bats that got away wheel in the far sky, a speck for each.
pub fn draw_escaped(pen: Pen, count: Int, seconds: F64) {
  pen.fill_style = "rgb(30 20 56 / 0.7)"
  for i in 0..count {
    along = scatter(i, 30)
    turn = 7.0 * along - 0.5 * seconds
    wobble = 9.0 * scatter(i, 31) * (seconds + F64(i)).sin()
    x = 1135.0 + (20.0 + 30.0 * along) * turn.sin() + 1.5 * wobble
    pen.fill_rect(x, 190.0 - 170.0 * along + 14.0 * scatter(i, 32), 2, 1.1)
  }
}

// Bats are drawn between ticks, so that they fly smoothly in slow motion and on fast screens.
fn place_of(bat: Bat, part_of_tick: F64) -> Point {
  here = bat.position()
  here + (bat.flown(Sight {}, [], []).position() - here) * part_of_tick
}

fn draw_bat(pen: Pen, bat: Bat, here: Point, size: F64) {
  pen.save()
  pen.translate(here.x, here.y)
  pen.rotate(bank(bat))
  pen.scale(size, size)
  draw_silhouette(pen, (bat.course.x / 6.0 + 5.0 * bat.course.flutter_phase).sin())

  // Gold needs an edge, or it's lost against the sunset.
  if bat.is_startled() and not bat.is_pup { pen.stroke() }
  pen.restore()
}

// A bat leans into its flight, and tips over as it starts a swerve.
fn bank(bat: Bat) -> F64 {
  alarm = bat.alarm else return 0.25
  mix(0.25 + 0.8 * alarm.direction.sign, 0.25, min(F64(alarm.ticks) / 50.0, 1.0))
}

// `flap` is -1 with the wings up, and 1 with them down.
pub fn draw_silhouette(pen: Pen, flap: F64) {
  tip = Point { x: 13.0 - 2.5 * flap.abs(), y: 8.0 * flap - 1.0 }
  pen.begin_path()
  pen.move_to(0, 6)

  // The outline runs from the tail round the left wing, over the ears, and back round the right.
  pen.quadratic_curve_to(-3.5, 0.25 * tip.y + 1.5, -7, 0.55 * tip.y + 3.5)
  pen.quadratic_curve_to(-9, 0.7 * tip.y, -tip.x, tip.y)
  pen.quadratic_curve_to(-7, 0.6 * tip.y - 6.0, -2.2, -2)
  pen.line_to(-1.9, -6)
  pen.line_to(0, -3.5)
  pen.line_to(1.9, -6)
  pen.line_to(2.2, -2)
  pen.quadratic_curve_to(7, 0.6 * tip.y - 6.0, tip.x, tip.y)
  pen.quadratic_curve_to(9, 0.7 * tip.y, 7, 0.55 * tip.y + 3.5)
  pen.quadratic_curve_to(3.5, 0.25 * tip.y + 1.5, 0, 6)
  pen.fill()
}
