import test_tabs { css, open_tab, wait }

test "the hill is drawn under a dark sky" with test_tabs {
  tab = open_tab("/")
  wait(100ms)
  sky = tab.color_at(css(".stage"), 700.0, 2.0)
  expect sky.a == 255 and sky.r < sky.b < 100
}
