import test_tabs { css, wait }
import ./steps { click_at, color_at, move_to, open_orchard, point, text_of }

with test_tabs

test "the page opens as the pigeon, with blue sky, a red barn and green grass" {
  tab = open_orchard()
  wait(2s)
  (sky, barn, grass) = (color_at(tab, 0, 21), color_at(tab, -3.5, 6), color_at(tab, -20, -5))
  expect sky.b > sky.g > sky.r
  expect barn.r > 2 * barn.g
  expect grass.g > grass.r > grass.b
}

test "the arrow keys turn the view, also when held, and past north" {
  tab = open_orchard()
  expect text_of(tab, "#direction") == "N 8°, 9° down"
  tab.key_down("left")
  tab.key_repeat("left")
  tab.key_up("left")
  tab.press("up")
  expect text_of(tab, "#direction") == "N 358°, 4° down"
  for _ in 0..15 { tab.press("down") }

  tab.press("right")
  expect text_of(tab, "#direction") == "N 3°, 70° down"
}

test "zoom stops at the pigeon's field of view, and at its closest" {
  tab = open_orchard()
  for _ in 0..3 { tab.click("Zoom out") }

  expect text_of(tab, "#span") == "320°" and tab.is_disabled("Zoom out")
  for _ in 0..12 { tab.press("+") }

  expect text_of(tab, "#span") == "8°" and tab.is_disabled("Zoom in")
}

test "a drag carries the orchard with it, and a click turns to the spot" {
  tab = open_orchard()
  move_to(tab, 20, 0)
  tab.pointer_down()
  move_to(tab, -10, -5)
  tab.pointer_up()
  expect text_of(tab, "#direction") == "NE 38°, 4° down"
  click_at(tab, 30, 14)
  expect text_of(tab, "#direction") == "E 68°, 10° up"
}

test "a pinch zooms, and a finger that's interrupted lets go" {
  tab = open_orchard()
  (x, y) = point(tab, 0, 0)
  tab.finger_down(css("#view"), x - 40.0, y)
  tab.finger_down(css("#view"), x + 40.0, y, finger: 2)
  tab.finger_move(css("#view"), x - 80.0, y)
  tab.finger_move(css("#view"), x + 80.0, y, finger: 2)
  tab.cancel_touch()
  move_to(tab, 10, 10)
  expect text_of(tab, "#span") == "50°" and text_of(tab, "#direction") == "N 8°, 9° down"
}

test "the wheel zooms" {
  tab = open_orchard()
  tab.scroll_by(css("#view"), 0, -100)
  expect (try text_of(tab, "#span").replace("°", "").to_int()) < 90
}
