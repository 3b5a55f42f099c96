// Paints the pictures that never move, from the darkroom's prints. Those on the screen come first.
import browser
import ./darkroom
import ./shot { Shot }

// A print, and where its corner goes on a canvas.
pub data Piece { shot: Shot, left: Int = 0, top: Int = 0 }

data Job { shots: List<Shot>, is_on_screen: Bool = false }

// The canvases that aren't finished. A finished one keeps its pixels, and needs no prints.
var jobs = Map<Int, Job>()
var jobs_begun = 0

task order_prints {
  restart on @jobs

  darkroom.want(
    :on_screen,
    @jobs.values().filter(job => job.is_on_screen).flat_map(job => job.shots),
  )
  darkroom.want(
    :off_screen,
    @jobs.values().filter(job => not job.is_on_screen).flat_map(job => job.shots),
  )
}

// A canvas is painted once, so its key has to have both the picture and `blackout.recoveries`.
pub fn paint(canvas: HTMLCanvasElement, take pieces: List<Piece>) {
  pen = canvas.get_context("2d") else return
  id = @jobs_begun
  @jobs_begun += 1
  @jobs[id] = Job { shots: pieces.map(piece => piece.shot) }
  on_exit(() => {
    finish(id)

    // A full album has 144 canvases, whose pixels would otherwise outlast it.
    canvas.width = 0
  })

  IntersectionObserver(changes => {
    for change in changes { set_on_screen(id, change.is_intersecting) }
  }).observe(canvas)

  for piece in pieces {
    await until darkroom.print_of(piece.shot) is not none
    print = darkroom.print_of(piece.shot) else panic("a print that's wanted is kept")
    pen.draw_image(print, piece.left, piece.top)
  }

  finish(id)
  await until false  // It's stopped when the canvas goes.
}

fn set_on_screen(id: Int, is_on_screen: Bool) {
  if edit @jobs.get(id) is some(job) { job.is_on_screen = is_on_screen }
}

fn finish(id: Int) { @jobs.retain((other, _) => other != id) }
