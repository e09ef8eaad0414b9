// What's drawn to help the player: where each snake bites, whose turn it is, and what came of it.
import browser
import math { tau }
import ../bat { Direction }
import ../session { Session }
import ../snake { Snake, bite_radius }
import ../world { Point, ease, mix }
import ./brush { Pen, disc }

const burst_ticks = 40

pub fn draw(pen: Pen, session: Session) {
  hunt = session.hunt
  for i, snake in hunt.snakes {
    // Each mark is drawn around the origin, in its snake's color.
    pen.save()
    pen.translate(snake.perch.target.x, snake.perch.target.y)
    pen.stroke_style = snake.perch.species.skin
    pen.fill_style = snake.perch.species.skin
    pen.line_cap = :round
    pen.line_join = :round
    if snake.is_fed() {
      draw_burst(pen, snake.ticks)
    } else if hunt.outcome is none {
      draw_dotted_ring(pen)
      if hunt.next_in_line() == i { draw_turn(pen, snake, session) }
    }

    pen.restore()
  }
}

fn on_circle(part: F64, radius: F64) -> Point {
  Point { x: (tau * part).cos(), y: (tau * part).sin() } * radius
}

fn draw_dotted_ring(pen: Pen) {
  pen.save()
  pen.fill_style = "rgb(17 13 28 / 0.16)"
  disc(pen, Point { x: 0.0, y: 0.0 }, bite_radius)
  pen.restore()
  for dot in 0..16 {
    disc(pen, on_circle((F64(dot) + 0.5) / 16.0, bite_radius), 2.0)
  }
}

// The ring fills as its snake climbs, and is whole once the snake can strike.
fn draw_turn(pen: Pen, snake: Snake, session: Session) {
  filled = if snake.stage == :climbing { F64(snake.ticks) / F64(snake.climb_ticks()) } else { 1.0 }
  pen.line_width = 4.5
  pen.begin_path()
  pen.arc(0, 0, bite_radius, -0.25 * tau, (filled - 0.25) * tau)
  pen.stroke()
  if session.cue() != :bite and session.outlook.bend is some(bend) { draw_arrow(pen, bend) }
  if session.cue() is some(cue) { draw_words(pen, cue.words) }
}

fn draw_arrow(pen: Pen, direction: Direction) {
  pen.stroke_style = "white"
  pen.line_width = 4
  pen.begin_path()
  for tip in [11.0, 0.0] {
    pen.move_to(-9, (tip - 9.0) * direction.sign)
    pen.line_to(0, tip * direction.sign)
    pen.line_to(9, (tip - 9.0) * direction.sign)
  }

  pen.stroke()
}

fn draw_words(pen: Pen, words: Str) {
  pen.font = "bold 30px system-ui, sans-serif"
  pen.text_align = :center
  pen.stroke_style = "#110d1c"
  pen.line_width = 7
  pen.stroke_text(words, 0, bite_radius + 36.0)
  pen.fill_text(words, 0, bite_radius + 36.0)
}

fn draw_burst(pen: Pen, ticks: Int) {
  if ticks >= burst_ticks { return }
  part = F64(ticks) / F64(burst_ticks)
  radius = mix(bite_radius, 85.0, part.sqrt())
  pen.global_alpha = 1.0 - ease(part, 0.3, 1.0)
  pen.line_width = 5.0 * (1.0 - part)
  pen.begin_path()
  pen.arc(0, 0, 0.75 * radius, 0, tau)
  pen.stroke()
  for spark in 0..12 {
    disc(pen, on_circle(F64(spark) / 12.0, radius), 5.0 * (1.0 - part))
  }
}
