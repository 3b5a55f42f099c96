import test_tabs { BoundingBox, css, wait }
import ../steps {
  Hand, Spot, click_at, clues, jump_into, open_orchard, place, point, state, store_album, text_of,
}

with test_tabs

test "nothing is outlined or named until it's made out" {
  set_time_limit(120s)
  tab = open_orchard()
  click_at(tab, 4, 13.4)  // The owl.
  wait(1s)
  expect clues(tab) == ("Something is here, but to a pigeon it is too faint to make out.", "", 0)
  click_at(tab, 25.5, -4.5)  // The ladybird.
  expect clues(tab) == ("There's a speck here. What could it be?", "Look closer", 0)
  tab.click("Look closer")
  expect clues(tab) == ("You've spotted something.", "Add to album", 1)

  jump_into(tab, "snail")
  wait(3s)
  click_at(tab, -20, -3)  // The hedgehog.
  expect clues(tab) == ("Something is here, but it's too small for a snail's eyes.", "", 0)
  tab.click("Look for the dog")
  expect clues(tab) == ("You can make out the dog.", "Borrow its eyes", 1)
}

test "on a phone on its side, the opening caption covers no part of the dog" {
  set_time_limit(120s)
  tab = open_orchard()
  for (width, height) in [(844, 390), (568, 320), (667, 375), (932, 430)] {
    tab.resize(width, height)
    (picture, caption) = (tab.bounding_box(css("#view")), tab.bounding_box(css(".caption")))

    // The dog's box is from 0.1° to 7.6°, and from 16.1° to 27.7° down.
    ((left, top), (right, bottom)) = (point(tab, -7.9, -7.1), point(tab, -0.4, -18.7))
    dog = BoundingBox {
      x: picture.x + left,
      y: picture.y + top,
      width: right - left,
      height: bottom - top,
    }

    expect text_of(tab, "#caption") == "Drag to look around. Click what catches your eye."
    expect (width, caption.overlaps(dog)) == (width, false)
  }
}

test "Enter looks closer at a speck, then adds it, and from then on opens the album at it" {
  set_time_limit(240s)
  tab = open_orchard(width: 1280, height: 800)
  store_album(tab, [(:windfalls, :pigeon)])
  Hand.mouse.click(tab, Spot { x: 757, y: 299 })
  expect place(tab) == "Pigeon, NE 37°, 0° down, 100°"
  expect clues(tab) == ("There's a speck here. What could it be?", "Look closer", 0)

  tab.press("enter")
  wait(1s)
  expect state(tab) == ("Pigeon, NE 37°, 0° down, 8°", "1/12", 0)
  expect clues(tab) == ("You've spotted something.", "Add to album", 1)

  for _ in 0..2 {
    tab.press("enter")
    wait(1s)
    expect (text_of(tab, "#progress"), text_of(tab, "dialog h3")) == ("2 of 12 found", "A ladybird")
    tab.press("escape")
    expect tab.count(css("dialog")) == 0
  }
}
