// Which part of an animal's surroundings is on the screen, and which tiles of picture cover it.
import ../rules/angle { in_degrees }
import ../rules/gaze { Gaze }
import ../scene/picture { Frame }

pub const tile_pixels = 128
const deepest_level = 8

// A tile's pixels may be drawn this much larger before the next level is called for.
const most_stretch = 1.5

// A picture smaller than this many pixels can afford the detail that a dense screen shows.
const pixel_budget = 700_000.0

// The angles are in degrees, and the size is in CSS pixels, each of which is `density` real ones
// wide.
pub data Camera {
  bearing: F64,
  elevation: F64,
  span: F64,
  width: F64,
  height: F64,
  density: F64 = 1.0,
}

// At level 0, four columns by two rows cover every direction. Each level after it halves them.
// The rows go on past straight up and straight down.
pub data Tile { level: Int, column: Int, row: Int }

// A tile, and its edges on the screen.
pub data Placed { tile: Tile, left: F64, top: F64, right: F64, bottom: F64 }

pub fn Camera.new(gaze: Gaze, width: F64, height: F64, density: F64 = 1.0) -> Camera {
  Camera {
    bearing: in_degrees(gaze.bearing),
    elevation: in_degrees(gaze.elevation),
    span: in_degrees(gaze.span),
    width,
    height,
    density,
  }
}

pub fn Camera.degrees_per_pixel(self) -> F64 { @span / max(max(@width, @height), 1.0) }

pub fn Camera.bearing_at(self, x: F64) -> F64 {
  @bearing + (x - @width / 2.0) * @degrees_per_pixel()
}

pub fn Camera.elevation_at(self, y: F64) -> F64 {
  @elevation - (y - @height / 2.0) * @degrees_per_pixel()
}

pub fn Camera.x_of(self, bearing: F64) -> F64 {
  @width / 2.0 + (bearing - @bearing) / @degrees_per_pixel()
}

pub fn Camera.y_of(self, elevation: F64) -> F64 {
  @height / 2.0 - (elevation - @elevation) / @degrees_per_pixel()
}

// The camera that has this direction at (x, y) on the screen.
pub fn Camera.holding(self, bearing: F64, elevation: F64, x: F64, y: F64) -> Camera {
  Camera {
    ..self,
    bearing: @bearing + bearing - @bearing_at(x),
    elevation: @elevation + elevation - @elevation_at(y),
  }
}

// The camera that's `share` of the way to `goal`, by the shorter way around. It's `goal` itself
// once the rest of the way is too little to see.
pub fn Camera.toward(self, goal: Camera, share: F64) -> Camera {
  (turn, rise) = (shortest_turn(goal.bearing - @bearing), goal.elevation - @elevation)
  if turn.abs() + rise.abs() + (goal.span - @span).abs() < goal.degrees_per_pixel() { return goal }
  Camera {
    ..goal,
    bearing: @bearing + turn * share,
    elevation: @elevation + rise * share,
    span: @span * (goal.span / @span).pow(share),
  }
}

pub fn shortest_turn(degrees: F64) -> F64 { (degrees + 180.0).floor_mod(360.0) - 180.0 }

fn tile_degrees(level: Int) -> F64 { 90.0 / F64(1 << level) }

// The coarsest level that's fine enough for the screen.
pub fn Camera.level(self) -> Int {
  detail = max(min((pixel_budget / (@width * @height)).sqrt(), @density), 1.0)
  finest = @degrees_per_pixel() / detail * most_stretch * tile_pixels
  (tile_degrees(0) / finest).log2().ceil().to_int_clamped(0, deepest_level)
}

// The tiles of this level that show, from the middle of the screen outward.
pub fn Camera.tiles(self, level: Int) -> List<Placed> {
  size = tile_degrees(level)
  var tiles = List<Placed>()
  for row in index(90.0 - @elevation_at(0), size)..=index(90.0 - @elevation_at(@height), size) {
    for column in index(@bearing_at(0), size)..=index(@bearing_at(@width), size) {
      tiles.push(Placed {
        tile: Tile { level, column: column.floor_mod(4 << level), row },
        left: @x_of(F64(column) * size),
        right: @x_of(F64(column + 1) * size),
        top: @y_of(90.0 - F64(row) * size),
        bottom: @y_of(90.0 - F64(row + 1) * size),
      })
    }
  }

  tiles.sorted_by(
    it => (it.left + it.right - @width).hypot(it.top + it.bottom - @height).to_int_clamped()
  )
}

fn index(degrees: F64, size: F64) -> Int { (degrees / size).floor().to_int_clamped() }

pub fn Tile.frame(self) -> Frame {
  size = tile_degrees(@level)
  Frame {
    left: F64(@column) * size,
    top: 90.0 - F64(@row) * size,
    pixel: size / tile_pixels,
    width: tile_pixels,
    height: tile_pixels,
  }
}
