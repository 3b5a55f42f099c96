// A strip that runs all the way around, and shows how much of it the animal takes in at once.
import browser
import ../rules/angle { in_degrees }
import ./camera { Camera }
import ./darkroom
import ./panorama
import ./viewfinder
import ./visitor

var size = panorama.Extent {}

live animal = visitor.visit.animal

live around = Camera {
  bearing: viewfinder.shown.bearing,
  elevation: -3,
  span: 360,
  width: @size.width,
  height: @size.height,
  density: @size.density,
}

// The share of the strip's width that's blind at each end.
live blind_share = (360.0 - in_degrees(@animal.field)) / 360.0 / 2.0

live view_percent = viewfinder.shown.width * viewfinder.shown.degrees_per_pixel() / 360.0 * 100.0

task order_tiles {
  restart on @animal, @size

  darkroom.want(:strip, panorama.shots_for(@animal, @around, @around.level()))
}

fn keep_painted(canvas: HTMLCanvasElement) {
  ResizeObserver(_ => @size = panorama.extent_of(canvas)).observe(canvas)
  loop {
    _ = await Window.next_frame()
    panorama.paint(canvas, @animal, @around)
    clear_blind_ends(canvas)
    await panorama.until_stale(() => (@animal, @around))
  }
}

// The hatched covers aren't enough, since they take a moment to slide shut after a jump.
fn clear_blind_ends(canvas: HTMLCanvasElement) {
  pen = canvas.get_context("2d") else return
  blind = (@size.width * @size.density * @blind_share).round()
  pen.clear_rect(0, 0, blind, canvas.height)
  pen.clear_rect(F64(canvas.width) - blind, 0, blind, canvas.height)
}

pub view Strip() {
  <div class="strip" aria-hidden="true">
    <canvas
      id="strip"
      role="presentation"
      on.mount={await keep_painted(element)}
      on.click={visitor.look_through(Camera {
        ..viewfinder.goal,
        bearing: @around.bearing_at(event.x),
      })}
    ></canvas>
    <div class="blind left" style.width="{@blind_share * 100.0}%"><span>"blind"</span></div>
    <div class="blind right" style.width="{@blind_share * 100.0}%"><span>"blind"</span></div>
    <div class="window" style.width="{@view_percent}%"></div>
  </div>
}
