import test_tabs { BoundingBox, css, wait }
import ../steps { click_at, clues, jump_into, open_orchard, point, text_of }

with test_tabs

test "nothing is outlined or named until it's made out" {
  set_time_limit(120s)
  tab = open_orchard()
  click_at(tab, 4, 13.4)  // The owl.
  wait(1s)
  expect clues(tab) == ("Something is here, but to a pigeon it is too faint to make out.", "", 0)
  click_at(tab, 25.5, -4.5)  // The ladybird.
  expect clues(tab) == ("There's a speck here. What could it be?", "Look closer", 0)
  tab.click("Look closer")
  expect clues(tab) == ("You've spotted something.", "Add to album", 1)

  jump_into(tab, "snail")
  wait(3s)
  click_at(tab, -20, -3)  // The hedgehog.
  expect clues(tab) == ("Something is here, but it's too small for a snail's eyes.", "", 0)
  tab.click("Look for the dog")
  expect clues(tab) == ("You can make out the dog.", "Borrow its eyes", 1)
}

test "on a phone on its side, the opening caption covers no part of the dog" {
  set_time_limit(120s)
  tab = open_orchard()
  for (width, height) in [(844, 390), (568, 320), (667, 375), (932, 430)] {
    tab.resize(width, height)
    (picture, caption) = (tab.bounding_box(css("#view")), tab.bounding_box(css(".caption")))

    // The dog's box is from 0.1° to 7.6°, and from 16.1° to 27.7° down.
    ((left, top), (right, bottom)) = (point(tab, -7.9, -7.1), point(tab, -0.4, -18.7))
    dog = BoundingBox {
      x: picture.x + left,
      y: picture.y + top,
      width: right - left,
      height: bottom - top,
    }

    expect text_of(tab, "#caption") == "Drag to look around. Click what catches your eye."
    expect (width, caption.overlaps(dog)) == (width, false)
  }
}
