import test_tabs { BoundingBox, BrowserTab, TestColor, css, wait }
import ./steps {
  click_at, clues, color_at, host, jump_into, keep_looking, open_orchard, point, store_album,
  text_of,
}

with test_tabs

test "the page opens as the pigeon, with blue sky, a red barn and green grass" {
  set_time_limit(120s)
  tab = open_orchard()
  wait(2s)
  (sky, barn, grass) = (color_at(tab, 0, 21), color_at(tab, -3.5, 6), color_at(tab, -14, -22))
  expect sky.b > sky.g > sky.r
  expect barn.r > 2 * barn.g
  expect grass.g > grass.r > grass.b
}

test "the arrow keys turn the view, also when held, and past north" {
  set_time_limit(120s)
  tab = open_orchard()
  expect text_of(tab, "#direction") == "N 8°, 9° down"
  tab.key_down("left")
  tab.key_repeat("left")
  tab.key_up("left")
  tab.press("up")
  expect text_of(tab, "#direction") == "N 358°, 4° down"
  for _ in 0..15 { tab.press("down") }

  tab.press("right")
  expect text_of(tab, "#direction") == "N 3°, 70° down"
}

test "zoom stops at the pigeon's field of view, and at its closest" {
  set_time_limit(120s)
  tab = open_orchard()
  for _ in 0..3 { tab.click("Zoom out") }

  expect text_of(tab, "#span") == "320°" and tab.is_disabled("Zoom out")
  for _ in 0..12 { tab.press("+") }

  expect text_of(tab, "#span") == "8°" and tab.is_disabled("Zoom in")
}

test "at the widest zoom there's sky past straight up, and ground past straight down" {
  set_time_limit(120s)
  tab = open_orchard()
  for key in ["-", "-", "-", "up", "up", "up", "up", "up"] { tab.press(key) }

  wait(2s)
  expect text_of(tab, "#direction") == "N 8°, 70° up" and text_of(tab, "#span") == "320°"
  spots = [-150.0, 0.0, 150.0].flat_map(right => [12.0, 20.0, 70.0, 130.0].map(up => (right, up)))
  for (right, up) in spots { expect color_at(tab, right, up).b > 200 }

  for _ in 0..9 { tab.press("down") }

  wait(2s)
  expect text_of(tab, "#direction") == "N 8°, 70° down"
  for (right, down) in spots {
    ground = color_at(tab, right, -down)
    expect ground.g > ground.r > ground.b and ground.g > 60
  }
}

test "a chain of jumps visits every animal, and each has its own field of view" {
  set_time_limit(120s)
  tab = open_orchard()
  var visited = List<Text>()
  for animal in ["dog", "bee", "snail", "dog", "pigeon"] {
    jump_into(tab, animal)
    for _ in 0..4 { tab.press("-") }

    visited.push("{host(tab)} {text_of(tab, "#span")}")
  }

  expect visited == ["Dog 240°", "Bee 280°", "Snail 140°", "Dog 240°", "Pigeon 320°"]
}

test "an animal that can't be made out can't be jumped into, and the page says why" {
  set_time_limit(120s)
  tab = open_orchard()
  tab.click("Look for the bee")
  expect tab.is_visible("The bee is hidden from the pigeon. Go by way of the dog.")
  expect not tab.is_visible("Borrow its eyes")
  jump_into(tab, "snail")
  tab.click("Look for the pigeon")
  expect tab.is_visible("The pigeon is too small for the snail to make out. Go by way of the dog.")

  // The bee is up to the snail's left, at 322° and 35°.
  wait(3s)
  click_at(tab, -47, 16)
  wait(1s)
  click_at(tab, -47, 16)
  tab.press("enter")
  wait(1s)
  expect text_of(tab, "#caption") == "Something is here, but it's too small for a snail's eyes."
  expect host(tab) == "Snail"
}

test "a click on the dog jumps into it, and a speck needs a closer look first" {
  set_time_limit(120s)
  tab = open_orchard()
  click_at(tab, 19.4, -21.1)
  wait(1s)
  expect text_of(tab, "#caption") == "There's a speck here. What could it be?"
  expect host(tab) == "Pigeon"
  tab.click("Look closer")
  expect text_of(tab, "#caption") == "You can make out the snail."

  tab.reload()
  wait(3s)
  click_at(tab, -4, -13)
  wait(1s)
  expect host(tab) == "Dog"
}

test "pressing again or turning away in the middle of a blink makes just the one jump" {
  set_time_limit(120s)
  tab = open_orchard()
  tab.click("Look for the dog")
  tab.press("enter")
  tab.click("Look for the snail")
  tab.press("enter")
  wait(2s)
  expect host(tab) == "Dog" and text_of(tab, "#direction") == "E 80°, 4° down"
}

test "nothing but a jump takes the visitor out of the bee, which can't make out the pigeon" {
  set_time_limit(240s)
  tab = open_orchard()
  jump_into(tab, "dog")
  jump_into(tab, "bee")
  always(
    () => host(tab) == "Bee",
    () => {
      for key in ["left", "right", "up", "down", "+", "-", "enter", "h", "enter"] { tab.press(key) }

      wait(1s)
      keep_looking(tab)
      for label in ["Open the album", "Start a new album", "Empty it"] { tab.click(label) }

      tab.press("escape")
      for animal in ["snail", "dog", "pigeon"] { tab.click("Look for the {animal}") }

      tab.click(css("#ribbon"))
      wait(1s)
    },
  )
}

test "the notes and the ribbon describe the eyes that are borrowed" {
  set_time_limit(120s)
  tab = open_orchard()
  expect text_of(tab, "aside section dd") == "320°|0.04°"
  jump_into(tab, "dog")
  expect text_of(tab, "aside h2") == "You are the dog"
  expect text_of(tab, "aside section dd") == "240°|0.20°"

  // The dog is blind to 120°, which is a sixth of the ribbon on each side.
  wait(3s)
  ribbon = tab.bounding_box(css("#ribbon"))
  expect tab.bounding_box(css(".blind.left")).width.is_near(ribbon.width / 6.0, 1)
  expect tab.bounding_box(css(".window")).width.is_near(ribbon.width * 115.0 / 360.0, 1)
  tab.point_at(css("#ribbon"), ribbon.width * 0.75, 10)
  tab.pointer_down()
  tab.pointer_up()
  expect text_of(tab, "#direction") == "S 170°, 4° down"
}

test "on a phone nothing spills sideways, and a hint brings the picture back into view" {
  set_time_limit(120s)
  tab = open_orchard()
  expect not tab.overflows_horizontally(css("html"))
  tab.click("Hint")
  wait(1s)
  picture = tab.bounding_box(css("#view"))
  expect picture.y > -1.0 and picture.y + picture.height < 481.0
}

test "on a phone on its side, the opening caption covers no part of the dog" {
  set_time_limit(120s)
  tab = open_orchard()
  for (width, height) in [(844, 390), (568, 320), (667, 375), (932, 430)] {
    tab.resize(width, height)
    (picture, caption) = (tab.bounding_box(css("#view")), tab.bounding_box(css(".caption")))

    // The dog's box is from 0.1° to 7.6°, and from 16.1° to 27.7° down.
    ((left, top), (right, bottom)) = (point(tab, -7.9, -7.1), point(tab, -0.4, -18.7))
    dog = BoundingBox {
      x: picture.x + left,
      y: picture.y + top,
      width: right - left,
      height: bottom - top,
    }

    expect text_of(tab, "#caption") == "Drag to look around. Click what catches your eye."
    expect (width, caption.overlaps(dog)) == (width, false)
  }
}

test "the picture changes with the eyes" {
  set_time_limit(120s)
  tab = open_orchard()
  var skies = List<TestColor>()
  for animal in ["dog", "bee", "snail"] {
    jump_into(tab, animal)
    wait(3s)
    skies.push(color_at(tab, 25, 38))
  }

  [to_dog, to_bee, to_snail] = skies else panic("there were three jumps")
  expect to_dog.b > to_dog.g + 20 and (to_dog.r - to_dog.g).abs() < 15
  expect to_bee.b > to_bee.r > to_bee.g + 15
  expect to_snail.r == to_snail.g and to_snail.g == to_snail.b and to_snail.r > 100
}

test "random clicks and keys break nothing" {
  set_time_limit(240s)
  open_orchard().run_random_steps(25)
}

test "the swatches show that red is green to the dog, and that it has no ultraviolet" {
  set_time_limit(120s)
  tab = open_orchard()
  expect swatch(tab, "Red").contains("rgb(235, 0, 0)")  // 255 ln 10.6 / ln 13
  jump_into(tab, "dog")
  expect swatch(tab, "Red").contains("rgb(158, 137, 0)")
  expect swatch(tab, "Green").contains("rgb(159, 138, 0)")
  expect swatch(tab, "UV").contains("rgb(0, 0, 0)")
}

fn swatch(tab: BrowserTab, label: Str) -> Text {
  position = tab.texts(css(".swatches li")).find(label) else panic("there's no such swatch")
  tab.attribute(css(".swatches li:nth-child({position + 1}) span"), "style") else ""
}

test "the outline is drawn around the dog, wherever that is on the screen" {
  set_time_limit(120s)
  tab = open_orchard()
  for _ in 0..2 { tab.press("down") }

  wait(1s)
  (picture, outline) = (tab.bounding_box(css("#view")), tab.bounding_box(css(".outline")))

  // The view is on 8° and 19° down, and the dog is at 3.8° and 21.9° down.
  (x, y) = point(tab, -4.2, -2.9)
  expect (outline.x + outline.width / 2.0 - picture.x).is_near(x, 2)
  expect (outline.y + outline.height / 2.0 - picture.y).is_near(y, 2)
  brown = color_at(tab, -5.5, -4)
  expect brown.r > brown.g > brown.b
}

test "nothing is outlined or named until it's made out" {
  set_time_limit(120s)
  tab = open_orchard()
  click_at(tab, 4, 13.4)  // The owl.
  wait(1s)
  expect clues(tab) == ("Something is here, but to a pigeon it is too faint to make out.", "", 0)
  click_at(tab, 25.5, -4.5)  // The ladybird.
  expect clues(tab) == ("There's a speck here. What could it be?", "Look closer", 0)
  tab.click("Look closer")
  expect clues(tab) == ("You've spotted something.", "Add to album", 1)

  jump_into(tab, "snail")
  wait(3s)
  click_at(tab, -20, -3)  // The hedgehog.
  expect clues(tab) == ("Something is here, but it's too small for a snail's eyes.", "", 0)
  tab.click("Look for the dog")
  expect clues(tab) == ("You can make out the dog.", "Borrow its eyes", 1)
}

test "Tab reaches the view's angle, and shows what that number means" {
  set_time_limit(120s)
  tab = open_orchard()
  tab.focus("Zoom in")
  expect not tab.is_visible("How wide the view is")
  tab.press("tab")
  wait(1s)
  expect tab.is_visible("How wide the view is")
}

test "whatever has a tooltip can be reached by Tab, in the orchard and in the album" {
  set_time_limit(120s)
  tab = open_orchard()
  store_album(tab, [(:ball, :pigeon)])
  tab.click("Hint")
  tab.press("a")
  expect tab.count(css("[data-tip]")) > 0
  expect tab.texts(css(`[title], [data-tip]:not(button, a[href], [tabindex="0"])`)) == []
}
