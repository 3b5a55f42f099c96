import test_tabs
import ../steps { open_orchard, text_of }

with test_tabs

test "the arrow keys turn the view, also when held, and past north" {
  set_time_limit(120s)
  tab = open_orchard()
  expect text_of(tab, "#direction") == "N 8°, 9° down"
  tab.key_down("left")
  tab.key_repeat("left")
  tab.key_up("left")
  tab.press("up")
  expect text_of(tab, "#direction") == "N 358°, 4° down"
  for _ in 0..15 { tab.press("down") }

  tab.press("right")
  expect text_of(tab, "#direction") == "N 3°, 70° down"
}

test "zoom stops at the pigeon's field of view, and at its closest" {
  set_time_limit(120s)
  tab = open_orchard()
  for _ in 0..3 { tab.click("Zoom out") }

  expect text_of(tab, "#span") == "320°" and tab.is_disabled("Zoom out")
  for _ in 0..12 { tab.press("+") }

  expect text_of(tab, "#span") == "8°" and tab.is_disabled("Zoom in")
}

test "the = key zooms in once, and so does that key with Shift" {
  set_time_limit(120s)
  tab = open_orchard(width: 1280, height: 800)
  tab.press("=")
  expect text_of(tab, "#span") == "67°"
  tab.press("shift++")
  expect text_of(tab, "#span") == "44°"
}
