// The whole picture, from the back to the front.
import browser
import ../hunt { Hunt }
import ../session { Session }
import ../world
import ./bats
import ./brush { Pen }
import ./marks
import ./rock
import ./sky
import ./snakes
import ./weather

// Beyond this many pixels across, a sharper picture isn't worth the frames that it costs.
const most_pixels = 2400

// The backdrop is slow to paint and slow to change, so each painting of it is used for a while.
const ticks_per_backdrop = 12

pub type Painter { pen: Pen, backdrop: Pen, backdrop_number: Int? = none }

pub fn Painter.for_canvas(canvas: HTMLCanvasElement) -> Painter? {
  spare = try document.create_element("canvas").as<HTMLCanvasElement>()

  // A browser that loses its graphics memory wipes a canvas and resets its pen. Once the picture
  // has no width, the next frame fits both canvases to the screen again.
  for surface in [canvas, spare] { surface.on_contextrestored(_ => canvas.width = 0) }
  Painter { pen: try canvas.get_context("2d"), backdrop: try spare.get_context("2d") }
}

// Brings the canvas's size and the backdrop up to date, ready for a frame.
pub fn Painter.prepare(edit self, hunt: Hunt) {
  @fit_to_screen()
  number = hunt.ticks / ticks_per_backdrop
  if @backdrop_number != number { draw_backdrop(@backdrop, hunt) }
  @backdrop_number = number
}

pub fn Painter.draw(self, session: Session) {
  @pen.draw_image(@backdrop.canvas, 0, 0, world.width, world.height)
  draw_action(@pen, session)
}

// Gives both canvases a pixel for each of the screen's, and has their pens use the world's units.
fn Painter.fit_to_screen(edit self) {
  shown = F64(@pen.canvas.client_width) * window.device_pixel_ratio
  across = shown.to_int_clamped(1, most_pixels)
  if @backdrop_number is not none and @pen.canvas.width == across { return }

  down = (F64(across) * world.height / world.width).to_int_clamped(1, most_pixels)
  @backdrop_number = none
  for pen in [@pen, @backdrop] {
    pen.canvas.width = across
    pen.canvas.height = down
    pen.scale(F64(across) / world.width, F64(down) / world.height)
  }
}

fn draw_backdrop(pen: Pen, hunt: Hunt) {
  dusk = 1.0 - F64(hunt.colony.inside) / F64(hunt.colony.size)
  sky.draw(pen, dusk, world.seconds(hunt.ticks))
  rock.draw_tunnel(pen, dusk)
}

fn draw_action(pen: Pen, session: Session) {
  hunt = session.hunt
  seconds = world.seconds(hunt.ticks)
  bats.draw_escaped(pen, hunt.colony.escaped, seconds)
  weather.draw(pen, hunt.cave, seconds)
  bats.draw(pen, hunt.colony.flying, session.part_of_tick())
  rock.draw_frame(pen, seconds)
  for snake in hunt.snakes { snakes.draw(pen, snake, seconds) }
  marks.draw(pen, session)
}
