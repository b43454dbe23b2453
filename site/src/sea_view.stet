import browser
import ./game
import ./paint/strokes { begin_frame }
import ./paint/scene
import ./words { describe }

fn animate(canvas: HTMLCanvasElement) {
  pen = canvas.get_context("2d") else return
  loop {
    now = await Window.next_frame()
    scene.paint(pen, begin_frame(pen, now / 1000.0), game.voyage, game.forecast)
  }
}

pub view SeaView() {
  <div class="sea">
    <canvas
      id="sea"
      role="img"
      aria-label={describe(game.voyage)}
      on.mount={await animate(element)}
    ></canvas>
  </div>
}
