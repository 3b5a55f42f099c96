import test_tabs { BrowserTab, css, wait }
import ../steps { Hand, Spot, begin_jump, blink, jump_into, open_orchard, place }

with test_tabs

test "a click where the strip is hatched turns her that way, and leaves the zoom" {
  set_time_limit(240s)
  tab = open_orchard(width: 1280, height: 800)
  jump_into(tab, "snail")
  wait(4s)
  expect place(tab) == "Snail, NE 56°, 3° up, 140°"
  strip = tab.bounding_box(css("#ribbon"))
  Hand.mouse.click(tab, Spot { x: strip.x + strip.width / 8.0, y: strip.y + 20.0 })
  expect place(tab) == "Snail, W 281°, 3° up, 140°"
}

// How many of the strip's 360° its gold frame covers.
fn framed(tab: BrowserTab) -> F64 {
  tab.bounding_box(css(".window")).width / tab.bounding_box(css("#ribbon")).width * 360.0
}

test "the strip's frame narrows gradually after a jump, or at once if motion is reduced" {
  set_time_limit(240s)
  (tab, is_reduced) = (open_orchard(width: 1280, height: 800), each(false, true))
  tab.set_reduced_motion(is_reduced)
  begin_jump(tab, "dog")
  wait(blink + 200ms)
  expect if is_reduced { framed(tab).is_near(115, 0.5) } else { framed(tab) > 140.0 }
  wait(4s)
  expect framed(tab).is_near(115, 0.5)
}
