// The whole picture, from the back to the front.
import browser
import ../hunt { Hunt }
import ../world
import ./bats
import ./brush { Pen }
import ./rock
import ./sky

pub fn draw(pen: Pen, hunt: Hunt) {
  seconds = world.seconds(hunt.ticks)
  dusk = 1.0 - F64(hunt.colony.inside) / F64(hunt.colony.size)
  sky.draw(pen, dusk, seconds)
  rock.draw_tunnel(pen, dusk)
  bats.draw(pen, hunt.colony.flying)
  rock.draw_frame(pen, seconds)
}
