import test_tabs { css, open_tab, wait }

with test_tabs

test "the first court is blue" {
  tab = open_tab("/")
  wait(100ms)
  box = tab.bounding_box(css("#stadium"))
  color = tab.color_at(css("#stadium"), box.width / 2.0, box.height * 0.65)
  expect (color.r, color.g, color.b) == (0x2f, 0x74, 0xb5)
}
