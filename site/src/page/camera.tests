test "looking north takes tiles from both ends of the compass" {
  camera = Camera { bearing: 0, elevation: 10, span: 100, width: 1000, height: 100 }
  expect camera.tiles(0) == [
    Placed {
      tile: Tile { level: 0, column: 3, row: 0 },
      left: -400,
      right: 500,
      top: -750,
      bottom: 150,
    },
    Placed {
      tile: Tile { level: 0, column: 0, row: 0 },
      left: 500,
      right: 1400,
      top: -750,
      bottom: 150,
    },
  ]

  // A pixel is 0.1°. Level 2's are 0.176°, and level 3's are 0.088°.
  expect camera.level() == 3

  // A dense screen gets finer tiles, unless the picture is large.
  expect Camera { ..camera, density: 2 }.level() == 4
  expect Camera { ..camera, density: 2, height: 900 }.level() == 3
}

test "each point of the screen is under a tile that shows its direction" (
  gaze: Gaze,
  x: u8,
  y: u8,
) {
  camera = Camera(gaze, 256, 512)
  (across, down) = (F64(x) + 0.5, F64(y) * 2.0 + 0.5)
  under = camera.tiles(camera.level())
    .filter(it => it.left <= across < it.right and it.top <= down < it.bottom)
  expect under.size == 1
  (placed, frame) = (under[0], under[0].tile.frame())
  degrees_per_pixel = frame.pixel * tile_pixels / (placed.right - placed.left)
  slip = frame.left + (across - placed.left) * degrees_per_pixel - camera.bearing_at(across)
  expect (slip + 180.0).floor_mod(360.0).is_near(180, 1e-6)
  expect (frame.top - (down - placed.top) * degrees_per_pixel).is_near(
    camera.elevation_at(down),
    1e-6,
  )
}

test "the view's angle lies along the longer side, so no picture is wider than it" {
  (width, height) = each((800.0, 200.0), (200.0, 800.0))
  camera = Camera(Gaze { bearing: 90_000, elevation: 0, span: 100_000 }, width, height)
  across = camera.bearing_at(width) - camera.bearing_at(0)
  down = camera.elevation_at(0) - camera.elevation_at(height)
  expect (across, down) == if width > height { (100.0, 25.0) } else { (25.0, 100.0) }
}

test "the camera glides the short way across north, and gets there" {
  goal = Camera { bearing: 10, elevation: 0, span: 25, width: 800, height: 600 }
  var camera = Camera { ..goal, bearing: 350, span: 100 }.toward(goal, 0.5)
  expect camera == Camera { ..goal, bearing: 360, span: 50 }
  for _ in 0..20 { camera = camera.toward(goal, 0.5) }

  expect camera == goal
}
