import test_tabs { BrowserTab, TestColor, css, wait }
import ../steps {
  click_at, host, jump_into, lists, move_to, none_of_them, open_orchard, state, store_album,
  text_of,
}

with test_tabs

// The color so many degrees right of the middle and above it, in a picture that's `span` wide.
fn plate_color(tab: BrowserTab, eyes: Str, span: F64, right: F64, up: F64) -> TestColor {
  canvas = css(".plate-{eyes}")
  box = tab.bounding_box(canvas)
  scale = box.width / span
  tab.color_at(canvas, box.width / 2.0 + right * scale, box.height / 2.0 - up * scale)
}

// The hatching shows through wherever the canvas is clear.
fn is_hatched(tab: BrowserTab, eyes: Str, span: F64, right: F64, up: F64) -> Bool {
  plate_color(tab, eyes, span, right, up).a == 0
}

test "C compares the opening view, the same in any window, and closing leaves her as she was" {
  set_time_limit(240s)
  tab = open_orchard()
  tab.resize(390, 800)
  tab.press("c")
  wait(2s)
  expect text_of(tab, "#vantage") == "From the pigeon's place: N 8°, 9° down, 100° wide"
  expect text_of(tab, "figcaption b") == "Pigeon|Bee|Dog|Snail"
  animals = ["pigeon", "bee", "dog", "snail"]

  for (width, height, columns) in [(390, 800, 1), (700, 400, 2)] {
    tab.resize(width, height)
    expect lists(tab, "dialog")
      == ["1 not found yet", none_of_them, "2 not found yet", none_of_them]
    boxes = tab.bounding_boxes(css("dialog canvas"))
    expect boxes.count(box => box.y == boxes[0].y) == columns
    expect boxes.all(box => box.width > 300.0 and box.height.is_near(box.width / 1.5, 1))

    // The barn is dark against the sky above it for all, and red only for the pigeon.
    barns = animals.map(eyes => plate_color(tab, eyes, 100, -3.5, 6))
    expect barns.map(it => it.r > 2 * it.g) == [true, false, false, false]
    for i, eyes in animals {
      expect plate_color(tab, eyes, 100, -3.5, 20).b > barns[i].b + 80
      expect not is_hatched(tab, eyes, 100, -49.5, 33) and not is_hatched(tab, eyes, 100, 49.5, -33)
    }
  }

  expect tab.count(css("figcaption small")) == 0
  tab.click("Close")
  expect state(tab) == ("Pigeon, N 8°, 9° down, 100°", "0/12", 0)
}

test "the lists follow the zoom, and name only what's in the album" {
  set_time_limit(120s)
  tab = open_orchard()
  tab.click("Zoom in")
  tab.click("Compare")
  expect lists(tab, "dialog") == ["1 not found yet", none_of_them, "3 not found yet", none_of_them]
  expect ["ball", "owl", "hedgehog"].all(name => not tab.screen().contains(name))
  store_album(tab, [(:ball, :dog)])
  expect lists(tab, "dialog")
    == ["A blue ball", none_of_them, "A blue ball|2 not found yet", none_of_them]
}

test "at 320° each picture is hatched past its eye's field of view" {
  set_time_limit(240s)
  tab = open_orchard()
  for key in ["-", "-", "-", "c"] { tab.press(key) }

  wait(2s)
  expect lists(tab, "dialog") == List.filled(4, Text(none_of_them))
  expect tab.count(css("figcaption small", text: "Blind where it's hatched")) == 3
  for side in [-1.0, 1.0] {
    expect not is_hatched(tab, "pigeon", 320, side * 159.0, side * 105.0)
    for (eyes, reach, up) in [("bee", 140.0, 105.0), ("dog", 120.0, 105.0), ("snail", 70.0, 68.5)] {
      expect not is_hatched(tab, eyes, 320, side * (reach - 1.5), side * up)
      expect is_hatched(tab, eyes, 320, side * (reach + 1.5), 0)
    }

    expect is_hatched(tab, "snail", 320, 0, side * 71.5)
  }
}

test "in the bee's first view only the bee catches anything, and the snail is blind at the sides" {
  set_time_limit(120s)
  tab = open_orchard()
  jump_into(tab, "dog")
  jump_into(tab, "bee")
  tab.press("c")
  expect text_of(tab, "#vantage") == "From the bee's place: NE 33°, 3° up, 170° wide"
  expect lists(tab, "dialog") == [none_of_them, "3 not found yet", none_of_them, none_of_them]
  for side in [-1.0, 1.0] {
    expect is_hatched(tab, "snail", 170, side * 71.0, 0)
    expect not is_hatched(tab, "snail", 170, side * 69.0, side * 56.0)
  }
}

test "the pigeon's picture has sky past straight up, and ground past straight down" {
  set_time_limit(240s)
  tab = open_orchard()
  for key in ["-", "-", "-", "up", "up", "up", "up", "up", "c"] { tab.press(key) }

  wait(1s)
  for up in [20.0, 60.0, 105.0] { expect plate_color(tab, "pigeon", 320, 0, up).b > 200 }

  tab.press("escape")
  for _ in 0..9 { tab.press("down") }

  tab.press("c")
  wait(1s)
  for down in [20.0, 60.0, 105.0] {
    ground = plate_color(tab, "pigeon", 320, 0, -down)
    expect ground.g > ground.r > ground.b and ground.g > 100
  }
}

test "nothing jumps, discovers or turns behind a comparison" {
  set_time_limit(120s)
  tab = open_orchard()

  // This press on the dog is under way when it opens.
  move_to(tab, -4, -13)
  tab.pointer_down()
  tab.press("c")
  tab.pointer_up()
  for key in ["h", "left", "=", "a"] { tab.press(key) }

  tab.click(css(".plate-pigeon"))
  wait(600ms)
  tab.press("escape")
  expect state(tab) == ("Pigeon, N 8°, 9° down, 100°", "0/12", 0)

  // Enter closes it, and doesn't go on to discover what's in the middle.
  for key in ["h", "c", "enter"] { tab.press(key) }

  expect tab.count(css("dialog")) == 0 and text_of(tab, "#count") == "0/12"
}

test "a new discovery doesn't open the album over a comparison, and a blink doesn't open one" {
  set_time_limit(120s)
  tab = open_orchard()
  click_at(tab, -34, -15)
  tab.press("c")
  wait(600ms)
  expect tab.count(css("dialog")) == 1 and lists(tab, "dialog")[0] == "Windfall apples"

  tab.press("escape")
  tab.click("Look for the dog")
  for key in ["enter", "c"] { tab.press(key) }

  wait(600ms)
  expect host(tab) == "Dog" and tab.count(css("dialog")) == 0
}
