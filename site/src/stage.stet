// The canvas, and the loop that keeps it moving.
import browser
import ./game
import ./paint/scene
import ./world

// Beyond this many pixels across, a sharper picture isn't worth the frames that it costs.
const most_pixels = 2400

pub view Stage() {
  <canvas
    width="1200"
    height="620"
    role="img"
    aria-label="Bats stream out of a cave at dusk, under a row of hanging snakes"
    on.mount={await animate(element)}
  ></canvas>
}

fn animate(canvas: HTMLCanvasElement) {
  pen = canvas.get_context("2d") else return
  var last_frame = await Window.next_frame()
  loop {
    now = await Window.next_frame()
    game.run((now - last_frame) / 1000.0)
    last_frame = now
    fit_to_screen(canvas)
    pen.set_transform(
      F64(canvas.width) / world.width,
      0,
      0,
      F64(canvas.height) / world.height,
      0,
      0,
    )
    scene.draw(pen, game.current)
  }
}

fn fit_to_screen(canvas: HTMLCanvasElement) {
  pixels = (F64(canvas.client_width) * window.device_pixel_ratio).to_int_clamped(1, most_pixels)
  if canvas.width == pixels { return }
  canvas.width = pixels
  canvas.height = (F64(pixels) * world.height / world.width).to_int_clamped(1, most_pixels)
}
