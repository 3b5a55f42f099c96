// The main picture.
import browser
import ../rules/gaze { Gaze }
import ./camera { Camera }
import ./darkroom
import ./panorama

var size = (0.0, 0.0)

live camera = Camera(Gaze { bearing: 10_000, elevation: -6000, span: 110_000 }, @size.0, @size.1)

task order_tiles {
  restart on @camera

  darkroom.want(
    panorama.shots_for(:pigeon, @camera, 0) + panorama.shots_for(:pigeon, @camera, @camera.level())
  )
}

fn keep_painted(canvas: HTMLCanvasElement) {
  ResizeObserver(_ => @size = (F64(canvas.client_width), F64(canvas.client_height))).observe(canvas)
  loop {
    _ = await Window.next_frame()
    panorama.paint(canvas, :pigeon, @camera)
    painted = (@camera, darkroom.prints_made)
    await until (@camera, darkroom.prints_made) != painted
  }
}

pub view Stage() {
  <section class="stage" aria-busy={darkroom.is_busy}>
    <canvas
      id="view"
      role="img"
      aria-label="The orchard"
      on.mount={await keep_painted(element)}
    ></canvas>
  </section>
}
