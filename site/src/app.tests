import test_tabs { TestColor, css, wait }
import ./steps { color_at, jump_into, open_orchard, point, store_album, text_of }

with test_tabs

test "the page opens as the pigeon, with blue sky, a red barn and green grass" {
  set_time_limit(120s)
  tab = open_orchard()
  wait(2s)
  (sky, barn, grass) = (color_at(tab, 0, 21), color_at(tab, -3.5, 6), color_at(tab, -14, -22))
  expect sky.b > sky.g > sky.r
  expect barn.r > 2 * barn.g
  expect grass.g > grass.r > grass.b
}

test "README.md's example makes a discovery, a jump and a snapshot, just as it says" {
  set_time_limit(120s)
  tab = open_orchard()
  tab.press("h")
  expect text_of(tab, "#caption") == "You've spotted something."
  tab.press("enter")
  wait(1s)
  expect text_of(tab, "dialog h3") == "Windfall apples"
  expect text_of(tab, "figure:has(.portrait-dog) .verdict") == "Too faint"
  tab.press("escape")

  tab.click(css("nav button", text: "Dog"))
  expect text_of(tab, "#caption") == "You can make out the dog."
  tab.click("Borrow its eyes")
  wait(1s)
  expect text_of(tab, "aside h2") == "You are the dog"

  tab.press("c")
  tab.type("Title", "Low down")
  tab.click("Keep")
  expect tab.is_visible("Kept. It's in the album.")
  for key in ["escape", "a"] { tab.press(key) }

  expect text_of(tab, "dialog h3") == "Windfall apples|Low down"
}

test "at the widest zoom there's sky past straight up, and ground past straight down" {
  set_time_limit(120s)
  tab = open_orchard()
  for key in ["-", "-", "-", "up", "up", "up", "up", "up"] { tab.press(key) }

  wait(2s)
  expect text_of(tab, "#direction") == "N 8°, 70° up" and text_of(tab, "#span") == "320°"
  spots = [-150.0, 0.0, 150.0].flat_map(right => [12.0, 20.0, 70.0, 130.0].map(up => (right, up)))
  for (right, up) in spots { expect color_at(tab, right, up).b > 200 }

  for _ in 0..9 { tab.press("down") }

  wait(2s)
  expect text_of(tab, "#direction") == "N 8°, 70° down"
  for (right, down) in spots {
    ground = color_at(tab, right, -down)
    expect ground.g > ground.r > ground.b and ground.g > 60
  }
}

test "on a phone nothing spills sideways, and a hint brings the picture back into view" {
  set_time_limit(120s)
  tab = open_orchard()
  expect not tab.overflows_horizontally(css("html"))
  tab.click("Hint")
  wait(1s)
  picture = tab.bounding_box(css("#view"))
  expect picture.y > -1.0 and picture.y + picture.height < 481.0
}

test "the picture changes with the eyes" {
  set_time_limit(120s)
  tab = open_orchard()
  var skies = List<TestColor>()
  for animal in ["dog", "bee", "snail"] {
    jump_into(tab, animal)
    wait(3s)
    skies.push(color_at(tab, 25, 38))
  }

  [to_dog, to_bee, to_snail] = skies else panic("there were three jumps")
  expect to_dog.b > to_dog.g + 20 and (to_dog.r - to_dog.g).abs() < 15
  expect to_bee.b > to_bee.r > to_bee.g + 15
  expect to_snail.r == to_snail.g and to_snail.g == to_snail.b and to_snail.r > 100
}

test "random clicks and keys break nothing" {
  set_time_limit(240s)
  open_orchard().run_random_steps(25)
}

test "the outline is drawn around the dog, wherever that is on the screen" {
  set_time_limit(120s)
  tab = open_orchard()
  for _ in 0..2 { tab.press("down") }

  wait(1s)
  (picture, outline) = (tab.bounding_box(css("#view")), tab.bounding_box(css(".outline")))

  // The view is on 8° and 19° down, and the dog is at 3.8° and 21.9° down.
  (x, y) = point(tab, -4.2, -2.9)
  expect (outline.x + outline.width / 2.0 - picture.x).is_near(x, 2)
  expect (outline.y + outline.height / 2.0 - picture.y).is_near(y, 2)
  brown = color_at(tab, -5.5, -4)
  expect brown.r > brown.g > brown.b
}

test "Tab reaches the view's angle, and shows what that number means" {
  set_time_limit(120s)
  tab = open_orchard()
  tab.focus("Zoom in")
  expect not tab.is_visible("How wide the view is")
  tab.press("tab")
  wait(1s)
  expect tab.is_visible("How wide the view is")
}

test "whatever has a tooltip can be reached by Tab, in the orchard and in the album" {
  set_time_limit(120s)
  tab = open_orchard()
  store_album(tab, [(:ball, :pigeon)])
  tab.click("Hint")
  tab.press("a")
  expect tab.count(css("[data-tip]")) > 0
  expect tab.texts(css(`[title], [data-tip]:not(button, a[href], [tabindex="0"])`)) == []
}
