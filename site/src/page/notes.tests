import test_tabs { BrowserTab, css, wait }
import ../steps { jump_into, open_orchard, text_of }

with test_tabs

test "the notes and the ribbon describe the eyes that are borrowed" {
  set_time_limit(120s)
  tab = open_orchard()
  expect text_of(tab, "aside section dd") == "320°|0.04°"
  jump_into(tab, "dog")
  expect text_of(tab, "aside h2") == "You are the dog"
  expect text_of(tab, "aside section dd") == "240°|0.20°"

  // The dog is blind to 120°, which is a sixth of the ribbon on each side.
  wait(3s)
  ribbon = tab.bounding_box(css("#ribbon"))
  expect tab.bounding_box(css(".blind.left")).width.is_near(ribbon.width / 6.0, 1)
  expect tab.bounding_box(css(".window")).width.is_near(ribbon.width * 115.0 / 360.0, 1)
  tab.point_at(css("#ribbon"), ribbon.width * 0.75, 10)
  tab.pointer_down()
  tab.pointer_up()
  expect text_of(tab, "#direction") == "S 170°, 4° down"
}

test "the swatches show that red is green to the dog, and that it has no ultraviolet" {
  set_time_limit(120s)
  tab = open_orchard()
  expect swatch(tab, "Red").contains("rgb(235, 0, 0)")  // 255 ln 10.6 / ln 13
  jump_into(tab, "dog")
  expect swatch(tab, "Red").contains("rgb(158, 137, 0)")
  expect swatch(tab, "Green").contains("rgb(159, 138, 0)")
  expect swatch(tab, "UV").contains("rgb(0, 0, 0)")
}

fn swatch(tab: BrowserTab, label: Str) -> Text {
  position = tab.texts(css(".swatches li")).find(label) else panic("there's no such swatch")
  tab.attribute(css(".swatches li:nth-child({position + 1}) span"), "style") else ""
}
