// A snake hangs in loose curves, which pull straight as it lunges.
import browser
import math { pi, tau }
import ../snake { Snake, Species }
import ../world { Point, ease, mix }
import ./bats
import ./brush { Pen, disc, polygon }
import ./rock

const outline = "#120c1e"
const joints = 72

// One slice of a body. The slices overlap, and so make a smooth tube.
data Joint { center: Point, radius: F64 }

pub fn draw(pen: Pen, snake: Snake, seconds: F64) {
  body = List.filled_by(joints + 1, i => joint_at(snake, F64(i) / F64(joints), seconds))
  draw_body(pen, body, snake.perch.species)

  pen.save()
  pen.translate(snake.head().x, snake.head().y)
  if snake.stage == :lunging {
    draw_open_jaws(pen, snake.perch.species)
  } else {
    if snake.is_fed() { draw_prey(pen, snake.ticks) }
    if snake.stage == :ready { draw_tongue(pen, seconds + snake.perch.target.x) }
    draw_head(pen, snake)
  }

  pen.restore()
}

// `part` runs from 0 where the tail grips the roof to 1 at the neck.
fn joint_at(snake: Snake, part: F64, seconds: F64) -> Joint {
  target = snake.perch.target
  top = rock.roof_at(target.x) - 30.0
  curves = 0.6 + (target.y - top) / 150.0
  slack = 2.0 + 21.0 * (1.0 - snake.stretch())
  wave = (tau * curves * part + target.x + 0.5 * (seconds * 1.3 + target.x).sin()).sin()
  x = target.x + slack * wave * ease(part, -0.2, 0.25) * (1.0 - ease(part, 0.62, 1.0))
  Joint {
    center: Point { x, y: mix(top, snake.head().y - 10.0, part) },
    radius: 1.0 + 5.6 * (0.8 * pi * part).sin().sqrt() + bulge_at(snake, part),
  }
}

// A meal slides up from the neck, and settles halfway.
fn bulge_at(snake: Snake, part: F64) -> F64 {
  if not snake.is_fed() { return 0.0 }
  ticks = F64(snake.ticks)
  meal = mix(1.0, 0.55, ease(ticks, 50.0, 220.0))
  7.0 * ease(ticks, 40.0, 80.0) * (1.0 - ease((part - meal).abs(), 0.0, 0.11))
}

fn draw_body(pen: Pen, body: [Joint], species: Species) {
  draw_tube(pen, body, outline, 1.4)
  draw_tube(pen, body, species.skin, 0.0)
  pen.fill_style = species.markings
  for i in 1..joints by 4 { disc(pen, body[i].center, 0.45 * body[i].radius) }
}

fn draw_tube(pen: Pen, body: [Joint], color: Str, margin: F64) {
  pen.stroke_style = color
  pen.line_cap = :round
  for i in 1..body.size {
    pen.line_width = 2.0 * (body[i].radius + margin)
    pen.begin_path()
    pen.move_to(body[i - 1].center.x, body[i - 1].center.y)
    pen.line_to(body[i].center.x, body[i].center.y)
    pen.stroke()
  }
}

// The parts of the head are drawn around the origin, with the snout pointing down.
fn draw_head(pen: Pen, snake: Snake) {
  draw_skin(pen, "M-4 -15 C-14 -10 -12 2 -5 12 Q0 16 5 12 C12 2 14 -10 4 -15", snake.perch.species)
  pen.fill_style = snake.perch.species.markings
  pen.fill(Path2D("M0 -13 L3.5 -7 L0 0 L-3.5 -7 Z"))
  if snake.is_fed() and snake.ticks > 90 {
    pen.stroke(Path2D("M-8 1 Q-5.5 5 -3 2 M8 1 Q5.5 5 3 2"))
  } else {
    for x in [-6.0, 6.0] { draw_eye(pen, Point { x, y: 2.0 }) }
  }
}

fn draw_open_jaws(pen: Pen, species: Species) {
  pen.fill_style = "#b3213f"
  pen.fill(Path2D("M0 -10 L14 10 Q0 2 -14 10 Z"))
  pen.fill_style = "white"
  pen.fill(Path2D("M-15 13 L-4 14 L-12 7 Z M15 13 L4 14 L12 7 Z"))
  draw_skin(pen, "M-4 -17 C-15 -12 -21 4 -17 16 Q-9 2 0 -4 Q9 2 17 16 C21 4 15 -12 4 -17", species)
  draw_eye(pen, Point { x: 10.0, y: -5.0 })
}

fn draw_skin(pen: Pen, svg_path: Str, species: Species) {
  shape = Path2D(svg_path)
  pen.fill_style = species.skin
  pen.fill(shape)
  pen.stroke_style = outline
  pen.line_width = 1.4
  pen.stroke(shape)
}

fn draw_eye(pen: Pen, center: Point) {
  pen.fill_style = outline
  disc(pen, center, 3.6)
  pen.fill_style = "#ffe98a"
  disc(pen, center, 2.7)
  pen.fill_style = outline
  pen.fill_rect(center.x - 0.7, center.y - 2.6, 1.4, 5.2)
}

fn draw_tongue(pen: Pen, seconds: F64) {
  if (seconds * 2.6).sin() < 0.75 { return }
  pen.stroke_style = "#ff4668"
  pen.line_width = 1.5
  pen.stroke(Path2D("M0 12 V22 L-3 28 M0 22 L3 28"))
}

// A caught bat flaps in the jaws, and shrinks as it's swallowed.
fn draw_prey(pen: Pen, ticks: Int) {
  size = 1.35 * (1.0 - ease(F64(ticks), 40.0, 80.0))
  pen.save()
  pen.translate(0, 15)
  pen.scale(size, size)
  pen.fill_style = outline
  bats.draw_silhouette(pen, (F64(ticks) * 0.8).sin())
  pen.restore()
}
