// When the browser's graphics restart, every canvas loses its pixels. The browser then gives each
// one back blank, usually in half a second.
import browser

const patience = 5s

// This goes up as canvases are given back, which tells every picture to start over.
pub var recoveries = 0
var is_stuck = false

// These events don't bubble, but can be heard on their way down to any canvas.
pub fn watch_canvases() {
  window.on_contextlost(_ => warn_if_it_lasts(), capture: true)
  window.on_contextrestored(_ => @recoveries += 1, capture: true)
}

action warn_if_it_lasts() {
  restart if running

  await sleep(patience)
  while document.query_selector_all("canvas").any(is_lost) {
    @is_stuck = true
    await sleep(1s)
  }

  @is_stuck = false
}

fn is_lost(canvas: HTMLCanvasElement) -> Bool {
  canvas.get_context("2d") is some(pen) and pen.is_context_lost()
}

pub view ReloadNotice() {
  if not @is_stuck { return }
  <div>
    <p
      popover="manual"
      class="alert warning"
      role="alert"
      on.mount={Window.show_above_modals(element)}
    >
      "The browser's graphics have stopped. Reload the page to see the orchard again."
    </p>
  </div>
}
