import test_tabs { css, open_tab, wait }

with test_tabs

test "the comb is painted in the middle of the canvas" {
  tab = open_tab("/")
  wait(100ms)
  box = tab.bounding_box(css("#hive"))
  color = tab.color_at(css("#hive"), box.width / 2.0, box.height / 2.0 + 30.0)
  expect color.a == 255 and color.r > color.b
}
