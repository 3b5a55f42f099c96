import test_tabs { BrowserTab, css, wait }
import ../rules/animal { Animal }
import ../steps { Hand, Spot, begin_jump, blink, jump_into, open_orchard, place }

with test_tabs

test "a click where the strip is hatched turns her that way, and leaves the zoom" {
  set_time_limit(240s)
  tab = open_orchard(width: 1280, height: 800)
  jump_into(tab, "snail")
  wait(4s)
  expect place(tab) == "Snail, NE 56°, 3° up, 140°"
  strip = tab.bounding_box(css("#strip"))
  Hand.mouse.click(tab, Spot { x: strip.x + strip.width / 8.0, y: strip.y + 20.0 })
  expect place(tab) == "Snail, W 281°, 3° up, 140°"
}

// How many of the strip's 360° its gold frame covers.
fn framed(tab: BrowserTab) -> F64 {
  tab.bounding_box(css(".window")).width / tab.bounding_box(css("#strip")).width * 360.0
}

test "the strip's frame narrows gradually after a jump, or at once if motion is reduced" {
  set_time_limit(240s)
  (tab, is_reduced) = (open_orchard(width: 1280, height: 800), each(false, true))
  tab.set_reduced_motion(is_reduced)
  begin_jump(tab, "dog")
  wait(blink + 200ms)
  expect if is_reduced { framed(tab).is_near(115, 0.5) } else { framed(tab) > 140.0 }
  wait(4s)
  expect framed(tab).is_near(115, 0.5)
}

// A cover wouldn't do, since it can lag behind a jump, and a browser may leave its background out.
test "from its first frame after a jump, the strip has no picture outside the field of view" {
  set_time_limit(240s)
  tab = open_orchard()
  width = tab.bounding_box(css("#strip")).width
  for animal in [Animal.snail, Animal.dog, Animal.bee, Animal.dog, Animal.pigeon] {
    jump_into(tab, animal.name)
    wait(100ms)
    reach = in_degrees(animal.field) / 2.0
    for (degrees, opacity) in [(reach - 1.5, 255), (reach + 1.5, 0), (179.0, 0)] {
      for side in [-1.0, 1.0] {
        color = tab.color_at(css("#strip"), width * (0.5 + side * degrees / 360.0), 20)
        expect (animal, side * degrees, color.a) == (animal, side * degrees, opacity)
      }
    }
  }
}
