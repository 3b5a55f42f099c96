import test_tabs { BrowserTab, css, wait }
import ../steps { Discovery, jump_into, open_orchard, store_album, text_of }

with test_tabs

test "the notes and the strip describe the eyes that are borrowed" {
  set_time_limit(120s)
  tab = open_orchard()
  expect text_of(tab, "aside section dd") == "320°|0.04°"
  jump_into(tab, "dog")
  expect text_of(tab, "aside h2") == "You are the dog"
  expect text_of(tab, "aside section dd") == "240°|0.20°"

  // The dog is blind to 120°, which is a sixth of the strip on each side.
  wait(3s)
  strip = tab.bounding_box(css("#strip"))
  expect tab.bounding_box(css(".blind.left")).width.is_near(strip.width / 6.0, 1)
  expect tab.bounding_box(css(".window")).width.is_near(strip.width * 115.0 / 360.0, 1)
  tab.point_at(css("#strip"), strip.width * 0.75, 10)
  tab.pointer_down()
  tab.pointer_up()
  expect text_of(tab, "#direction") == "S 170°, 4° down"
}

test "the swatches show that red is green to the dog, and that it has no ultraviolet" {
  set_time_limit(120s)
  tab = open_orchard()
  expect swatch(tab, "Red").contains("rgb(235, 0, 0)")  // 255 ln 10.6 / ln 13
  jump_into(tab, "dog")
  expect swatch(tab, "Red").contains("rgb(158, 137, 0)")
  expect swatch(tab, "Green").contains("rgb(159, 138, 0)")
  expect swatch(tab, "UV").contains("rgb(0, 0, 0)")
}

fn swatch(tab: BrowserTab, label: Str) -> Text {
  position = tab.texts(css(".swatches li")).find(label) else panic("there's no such swatch")
  tab.attribute(css(".swatches li:nth-child({position + 1}) span"), "style") else ""
}

test "the line under the checklist says which animal to try, once the pigeon's things are found" {
  set_time_limit(120s)
  tab = open_orchard(width: 1280, height: 800)
  expect text_of(tab, "#next") == "Click on another animal to borrow its eyes."

  pigeons: List<Discovery> = [
    (:windfalls, :pigeon), (:ladybird, :pigeon), (:buzzard, :pigeon), (:ball, :pigeon),
  ]
  dogs: List<Discovery> = [(:hedgehog, :dog), (:owl, :dog)]
  bees: List<Discovery> = [(:bullseye, :bee), (:spider, :bee), (:brimstone, :bee)]
  snails: List<Discovery> = [(:toad, :snail), (:gills, :snail), (:eggs, :snail)]
  for (found, line) in [
    (pigeons, "That's all that a pigeon can find. Try the dog next."),
    (pigeons + dogs + snails, "That's all that a pigeon can find. Try the dog next."),
    (pigeons + dogs + bees, "That's all that a pigeon can find. Try the snail next."),
    (pigeons + dogs + bees + snails, "Your album is full. Wander as you like."),
  ] {
    store_album(tab, found)
    expect (text_of(tab, "#count"), text_of(tab, "#next")) == ("{found.size}/12", line)
  }
}
