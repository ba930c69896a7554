import test_tabs { css, open_tab, wait }

with test_tabs

test "the page paints a scene" {
  tab = open_tab("/")
  wait(100ms)
  expect tab.color_at(css(".scene"), 640.0, 600.0).a == 255
}
