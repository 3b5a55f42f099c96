import test_tabs { becomes_true, css, open_tab }

test "the page opens on the orchard, with sky above and grass below" with test_tabs {
  tab = open_tab("/")
  tab.resize(400, 300)
  expect becomes_true(10s, () => tab.color_at(css("#view"), 200, 5).b > 150)
  grass = tab.color_at(css("#view"), 200, 290)
  expect grass.g > grass.r > grass.b
}
