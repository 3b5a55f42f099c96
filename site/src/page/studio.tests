// Holds what the rules say of each thing against the tiles that are drawn of it.
import math { pi }
import ../rules/album { Entry }
import ../rules/angle { in_degrees }
import ../rules/gaze { Gaze }
import ../rules/sight { Sighting }
import ../rules/survey
import ../rules/target { Find, Target, targets }
import ../rules/vantage { Vantage }
import ../rules/visit { can_make_out }
import ./camera { Camera, Placed }
import ./plate { Patch }

// The width of a disc that's as large as a thing's pixels, in degrees, and how much the median one
// changes when the thing is taken away, in percent of a screen's range.
data Drawn { size: F64, contrast: Int }

// How the target is drawn when the viewer faces it. Only the pixels in the survey's box count.
fn drawn(studio: Studio, viewer: Animal, target: Target, seen: Sighting) -> Drawn {
  camera = Camera(seen.framed_for(viewer), 400, 400)
  pixel = camera.degrees_per_pixel()
  (across, up) = (in_degrees(seen.half_width) / pixel, in_degrees(seen.half_height) / pixel)

  var changes = List<Int>(), area = 0.0
  for placed in camera.tiles(camera.level()) {
    if placed.right < 200.0 - across or placed.left > 200.0 + across { continue }
    if placed.bottom < 200.0 - up or placed.top > 200.0 + up { continue }
    frame = placed.tile.frame()
    tile = shoot(studio, :tile(viewer, placed.tile))
    bare = picture.develop(
      viewer,
      frame,
      (x, y) => orchard.look(studio.scene, viewer, x, y, without: target).light,
    )

    for i in 0..frame.width * frame.height {
      (x, y) = on_screen(placed, i)
      if (x - 200.0).abs() > across or (y - 200.0).abs() > up { continue }
      elevation = camera.elevation_at(y)
      if orchard.look(studio.scene, viewer, camera.bearing_at(x), elevation).target != target {
        continue
      }

      changes.push(change_at(i, tile, bare))
      area += frame.pixel * frame.pixel * elevation.to_radians().cos()
    }
  }

  Drawn { size: 2.0 * (area / pi).sqrt(), contrast: changes.sorted()[changes.size / 2] }
}

fn on_screen(placed: Placed, pixel: Int) -> (F64, F64) {
  width = (placed.right - placed.left) / 128.0
  (placed.left + (F64(pixel % 128) + 0.5) * width, placed.top + (F64(pixel / 128) + 0.5) * width)
}

fn change_at(pixel: Int, a: [u8], b: [u8]) -> Int {
  var most = 0
  for at in 4 * pixel..4 * pixel + 3 { most = max(most, (Int(a[at]) - Int(b[at])).abs()) }

  most * 100 / 255
}

test "what's made out shows in the picture, at its spot and size, and what's too faint doesn't" {
  set_time_limit(240s)
  (studio, viewer) = (open(), each(Animal.all))
  for target in targets {
    seen = survey.sighting(viewer, target) else continue
    if seen.verdict_at_best(viewer) == :too_small { continue }
    it = drawn(studio, viewer, target, seen)
    expect (target, it.contrast >= 12) == (target, can_make_out(viewer, target))
    expect it.size.is_near(in_degrees(seen.size), 0.03 * it.size)

    // The eye's blur takes some contrast away, and the bee's stand-in colors take up to half.
    expect seen.contrast_for(viewer) / 2 - 1 <= it.contrast <= seen.contrast_for(viewer) + 5
  }
}

test "an album picture has the whole discovery in its middle, with the same frame for all eyes" {
  (finder, find, eyes) = (each(Animal.all), each(Find.all), each(Animal.all))
  if not can_make_out(finder, :find(find)) { return }
  seen = try survey.sighting(finder, :find(find))
  frame = Shot.portrait(Entry { find, finder }, eyes).frame()
  expect frame == Shot.portrait(Entry { find, finder }, finder).frame()

  reach = frame.pixel * F64(frame.width) / 2.0
  expect frame.height == frame.width
  expect (frame.left + reach).is_near(in_degrees(seen.bearing), 1e-9)
  expect (frame.top - reach).is_near(in_degrees(seen.elevation), 1e-9)

  // The thing takes up between an eighth and all of the picture's width.
  expect reach / 8.0 < in_degrees(max(seen.half_width, seen.half_height)) < reach
}

test "a comparison is as coarse as each eye, even closer than that eye can zoom" {
  studio = open()
  ladybird = Vantage { place: :pigeon, gaze: Gaze { bearing: 37_468, elevation: -100, span: 8000 } }

  row = Patch { left: 300, top: 240, right: 420, bottom: 241 }

  // The most that the red changes in 0.044°, which is about one of the pigeon's cells.
  steepest = [Animal.pigeon, Animal.dog, Animal.snail].map(eyes => {
    bytes = shoot(studio, :patch(ladybird, eyes, row))
    List.filled_by(116, x => (Int(bytes[4 * x]) - Int(bytes[4 * x + 16])).abs()).max() else 0
  })

  expect steepest[0] > 80 and 5 < steepest[1] < 30 and steepest[2] < 3
}
