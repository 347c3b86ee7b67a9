import test_tabs { css, open_tab, wait }

test "a white cloth lies on a dark table" with test_tabs {
  tab = open_tab("/")
  wait(100ms)
  box = tab.bounding_box(css("canvas"))
  expect tab.color_at(css("canvas"), box.width / 2.0, box.height / 2.0).b > 190
  expect tab.color_at(css("canvas"), 20.0, 20.0).b < 90
}
