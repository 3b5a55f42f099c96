// Paints the pictures that never move, from the darkroom's prints. Those on the screen come first.
import browser
import ./blackout
import ./darkroom
import ./plate { Patch }
import ./shot { Shot }

// This is --edge in style.css. A canvas's pen can't use a CSS variable.
const unpainted = "#2d3a30"

// A print, and where its corner goes on a canvas.
pub data Piece { shot: Shot, left: Int = 0, top: Int = 0 }

data Job { shots: List<Shot>, is_on_screen: Bool = false }

// The canvases that aren't finished. A finished one keeps its pixels, and needs no prints.
var jobs = Map<Int, Job>()
var jobs_begun = 0

task order_prints {
  restart on @jobs

  darkroom.want(
    :on_screen,
    @jobs.values().filter(job => job.is_on_screen).flat_map(job => job.shots),
  )
  darkroom.want(
    :off_screen,
    @jobs.values().filter(job => not job.is_on_screen).flat_map(job => job.shots),
  )
}

// A canvas with these pieces on it. Until they come, the `undercoat` hides that part of its
// background.
pub view Easel(pieces: List<Piece>, undercoat: Patch? = none, ...canvas) {
  // A canvas is painted once, so another picture needs another canvas, as does a blackout.
  <canvas
    key={(copy pieces, blackout.recoveries)}
    role="img"
    on.mount={await paint(element, pieces, undercoat)}
    ...
  ></canvas>
}

fn paint(canvas: HTMLCanvasElement, take pieces: List<Piece>, undercoat: Patch?) {
  pen = canvas.get_context("2d") else return
  if undercoat is some(it) {
    pen.fill_style = unpainted
    pen.fill_rect(it.left, it.top, it.right - it.left, it.bottom - it.top)
  }

  id = @jobs_begun
  @jobs_begun += 1
  @jobs[id] = Job { shots: pieces.map(piece => piece.shot) }
  on_exit(() => {
    finish(id)

    // A full album has 144 canvases, whose pixels would otherwise outlast it.
    canvas.width = 0
  })

  IntersectionObserver(changes => {
    for change in changes { set_on_screen(id, change.is_intersecting) }
  }).observe(canvas)

  for piece in pieces {
    await until darkroom.print_of(piece.shot) is not none
    print = darkroom.print_of(piece.shot) else panic("a print that's wanted is kept")
    pen.draw_image(print, piece.left, piece.top)
  }

  finish(id)
  await until false  // It's stopped when the canvas goes.
}

fn set_on_screen(id: Int, is_on_screen: Bool) {
  if edit @jobs.get(id) is some(job) { job.is_on_screen = is_on_screen }
}

fn finish(id: Int) { @jobs.retain((other, _) => other != id) }
