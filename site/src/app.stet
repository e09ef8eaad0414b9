import browser
import ./hunt { Hunt }
import ./nights
import ./paint/scene

var hunt = Hunt(nights.all[0].cave)

fn animate(canvas: HTMLCanvasElement) {
  pen = canvas.get_context("2d") else return
  loop {
    _ = await Window.next_frame()
    @hunt.advance()
    scene.draw(pen, @hunt)
  }
}

view Page() {
  <canvas
    width="1200"
    height="620"
    role="img"
    aria-label="The cave mouth"
    on.mount={await animate(element)}
  ></canvas>
}
