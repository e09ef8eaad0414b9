// The whole picture, from the back to the front.
import browser
import ../session { Session }
import ../world
import ./bats
import ./brush { Pen }
import ./marks
import ./rock
import ./sky
import ./snakes

pub fn draw(pen: Pen, session: Session) {
  hunt = session.hunt
  seconds = world.seconds(hunt.ticks)
  dusk = 1.0 - F64(hunt.colony.inside) / F64(hunt.colony.size)
  sky.draw(pen, dusk, seconds)
  rock.draw_tunnel(pen, dusk)
  bats.draw(pen, hunt.colony.flying)
  for snake in hunt.snakes { snakes.draw(pen, snake, seconds) }
  rock.draw_frame(pen, seconds)
  marks.draw(pen, session)
}
