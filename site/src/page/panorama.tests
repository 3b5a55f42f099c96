// Reads the page's canvases back, and holds them against a plain painting of the scene that uses no
// camera, tile, worker or shot.
import test_tabs { BrowserTab, TestColor, css, wait }
import ../orchard/orchard
import ../rules/angle { in_degrees }
import ../rules/retina
import ../scene/light { darkness }
import ../scene/scene { Scene }
import ../steps { jump_into, open_orchard, text_of }

with test_tabs

// The direction in the middle of a canvas, and the angle across it, in degrees. `seen` is the share
// of its width that isn't blind.
data Aim { bearing: F64, elevation: F64, span: F64, seen: F64 = 1.0 }

// A pixel of the page, and the direction that it should show.
data Sample { bearing: F64, elevation: F64, color: TestColor }

data Reading { samples: List<Sample>, degrees_per_pixel: F64 }

fn read_back(tab: BrowserTab, selector: Str, aim: Aim) -> Reading {
  box = tab.bounding_box(css(selector))
  degrees_per_pixel = aim.span / box.width
  samples = List.filled_by(60, i => {
    x = box.width * (0.5 + aim.seen * (F64(i % 10) - 4.5) / 10.0)
    y = box.height * (F64(i / 10) + 0.5) / 6.0
    Sample {
      bearing: aim.bearing + (x - box.width / 2.0) * degrees_per_pixel,
      elevation: aim.elevation - (y - box.height / 2.0) * degrees_per_pixel,
      color: tab.color_at(css(selector), x, y),
    }
  })

  Reading { samples, degrees_per_pixel }
}

// How far the page is from the view from `place` through `eyes`, on average, out of 255.
fn Reading.distance(self, scene: Scene, place: Animal, eyes: Animal) -> Int {
  step = max(in_degrees(eyes.grain), @degrees_per_pixel) / 4.0
  var total = 0
  for sample in @samples {
    var light = darkness
    for i in 0..25 {
      (right, up) = (F64(i % 5 - 2) * step, F64(i / 5 - 2) * step)
      light += orchard.look(scene, place, sample.bearing + right, sample.elevation + up).light
    }

    (r, g, b) = retina.of(eyes).color(light / 25.0).bytes()
    total += (sample.color.r - r).abs() + (sample.color.g - g).abs() + (sample.color.b - b).abs()
  }

  total / (3 * @samples.size)
}

// Whose place and whose eyes the canvas looks most like, or none if it looks like nobody's. The
// right pair is 12 or less away, since the two paintings sample the grass differently.
fn likeness(tab: BrowserTab, scene: Scene, selector: Str, aim: Aim) -> (Animal, Animal)? {
  reading = read_back(tab, selector, aim)
  pairs = Animal.all.flat_map(place => Animal.all.map(eyes => (place, eyes)))
  best = try pairs.min_by(it => reading.distance(scene, it.0, it.1))
  if reading.distance(scene, best.0, best.1) <= 15 { best } else { none }
}

fn all_around(animal: Animal, bearing: F64) -> Aim {
  Aim { bearing, elevation: -3, span: 360, seen: in_degrees(animal.field) / 360.0 }
}

test "the picture and the strip show the view from each animal's place, through its own eyes" {
  set_time_limit(240s)
  (tab, scene) = (open_orchard(), orchard.grow())
  for (animal, aim) in [
    (Animal.dog, Aim { bearing: 80, elevation: -4, span: 115 }),
    (Animal.bee, Aim { bearing: 33, elevation: 3, span: 170 }),
    (Animal.snail, Aim { bearing: 56, elevation: 3, span: 140 }),
  ] {
    jump_into(tab, animal.name)
    wait(4s)
    expect likeness(tab, scene, "#view", aim) == some((animal, animal))
    expect likeness(tab, scene, "#strip", all_around(animal, aim.bearing)) == some((animal, animal))

    // What's behind the animal is covered, at both ends of the strip.
    strip = tab.bounding_box(css("#strip"))
    [left, right] = tab.bounding_boxes(css(".blind")) else panic("the strip has two ends")
    reach = strip.width * in_degrees(animal.field) / 720.0
    expect left.x.is_near(strip.x, 1)
      and (left.x + left.width).is_near(strip.x + strip.width / 2.0 - reach, 1)
    expect right.x.is_near(strip.x + strip.width / 2.0 + reach, 1)
      and right.width.is_near(left.width, 1)
  }
}

test "the pigeon's picture and strip follow it as it turns past north, looks down and zooms" {
  set_time_limit(240s)
  (tab, scene, own) = (open_orchard(), orchard.grow(), some((Animal.pigeon, Animal.pigeon)))
  wait(1s)
  expect likeness(tab, scene, "#view", Aim { bearing: 8, elevation: -9, span: 100 }) == own
  expect likeness(tab, scene, "#strip", all_around(:pigeon, 8)) == own

  for key in ["left", "left", "left", "left", "left", "down", "down", "+"] { tab.press(key) }

  wait(2s)
  expect likeness(tab, scene, "#view", Aim { bearing: 343, elevation: -19, span: 66.666 }) == own
  expect likeness(tab, scene, "#strip", all_around(:pigeon, 343)) == own
}

test "each picture in the album is from the finder's place, through the eyes that it names" {
  set_time_limit(240s)
  (tab, scene) = (open_orchard(), orchard.grow())
  jump_into(tab, "snail")
  tab.click("Hint")
  tab.click("Add to album")
  wait(2s)

  // The picture is twice as wide as the toad.
  toad = Aim { bearing: 97.845, elevation: -5.366, span: 52.788 }
  for column, eyes in Animal.all {
    figure = "figure:nth-child({column + 1})"
    expect text_of(tab, "{figure} b") == eyes.title
    expect likeness(tab, scene, "{figure} canvas", toad) == some((Animal.snail, eyes))
  }
}

test "each picture of a comparison is the same view from her place, through the eyes that it names" {
  set_time_limit(240s)
  (tab, scene) = (open_orchard(), orchard.grow())
  jump_into(tab, "dog")
  tab.press("c")
  wait(2s)
  view = Aim { bearing: 80, elevation: -4, span: 115 }
  for column, eyes in Animal.all {
    figure = "figure:nth-child({column + 1})"
    expect text_of(tab, "{figure} b") == eyes.title
    expect likeness(tab, scene, "{figure} canvas", view) == some((Animal.dog, eyes))
  }
}
