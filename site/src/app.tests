import test_tabs { open_tab, role }

test "a pot is drawn in red clay" with test_tabs {
  tab = open_tab("/")
  foot = tab.color_at(role(:img, "Water pot"), 200.0, 488.0)
  expect foot.a == 255 and foot.r > foot.g > foot.b
}
