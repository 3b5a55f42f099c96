// Paints an animal's surroundings on a canvas, from whichever tiles are ready.
import browser
import ../rules/animal { Animal }
import ./blackout
import ./camera { Camera, Tile }
import ./darkroom
import ./shot { Shot }

// This is --night in style.css. A canvas's pen can't use a CSS variable.
const night = "#0d130f"

pub fn shots_for(animal: Animal, camera: Camera, level: Int) -> List<Shot> {
  camera.tiles(level).map(placed => Shot.tile(animal, placed.tile))
}

pub fn coarse_shots(animal: Animal) -> List<Shot> {
  List.filled_by(8, i => Shot.tile(animal, Tile { level: 0, column: i % 4, row: i / 4 }))
}

// A tall picture at its widest reaches two rows past straight up or down.
pub fn coarse_backdrop(animal: Animal) -> List<Shot> {
  [-1, 2, -2, 3].flat_map(row => List.filled_by(4, column => Shot.tile(animal, Tile {
    level: 0,
    column,
    row,
  })))
}

// How large a canvas is on the screen.
pub data Extent { width: F64 = 0.0, height: F64 = 0.0, density: F64 = 1.0 }

pub fn extent_of(canvas: HTMLCanvasElement) -> Extent {
  Extent {
    width: F64(canvas.client_width),
    height: F64(canvas.client_height),
    density: min(window.device_pixel_ratio, 2.0),
  }
}

// Waits until the subject changes, a new tile comes or the canvas has been wiped.
pub fn until_stale(subject: fn() -> (Animal, Camera)) {
  painted = (subject(), darkroom.prints_made, blackout.recoveries)
  await until (subject(), darkroom.prints_made, blackout.recoveries) != painted
}

pub fn paint(canvas: HTMLCanvasElement, animal: Animal, camera: Camera) {
  density = camera.density
  (width, height) = (whole(camera.width * density), whole(camera.height * density))
  if canvas.width != width { canvas.width = width }
  if canvas.height != height { canvas.height = height }
  pen = canvas.get_context("2d") else return
  pen.fill_style = night
  pen.fill_rect(0, 0, width, height)

  for level in levels_to_draw(animal, camera) {
    for placed in camera.tiles(level) {
      print = darkroom.print_of(:tile(animal, placed.tile)) else continue

      // Edges on whole pixels leave no seams.
      (left, top) = (whole(placed.left * density), whole(placed.top * density))
      (right, bottom) = (whole(placed.right * density), whole(placed.bottom * density))
      pen.draw_image(print, left, top, right - left, bottom - top)
    }
  }
}

// Until all of the right level's tiles have come, other levels fill the gaps from underneath.
fn levels_to_draw(animal: Animal, camera: Camera) -> List<Int> {
  level = camera.level()
  if shots_for(animal, camera, level).all(shot => darkroom.print_of(shot) is not none) {
    return [level]
  }

  List.filled_by(level, coarser => coarser) + [level + 1, level]
}

fn whole(x: F64) -> Int { x.round().to_int_clamped() }
