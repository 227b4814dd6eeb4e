import test_tabs { css, open_tab, wait }

test "the foot is solid clay, and the rest of the pot is a ghost" with test_tabs {
  tab = open_tab("/")
  wait(200ms)
  box = tab.bounding_box(css("#stage"))
  foot = tab.color_at(css("#stage"), box.width / 2.0, box.height * 0.84)
  expect foot.a == 255 and foot.r > foot.g > foot.b
  expect 0 < tab.color_at(css("#stage"), box.width / 2.0, box.height / 2.0).a < 128
}
