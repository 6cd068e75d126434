import test_tabs { css, open_tab }

test "the cave is painted" with test_tabs {
  tab = open_tab("/")
  test_tabs.wait(100ms)
  expect tab.color_at(css("canvas"), 200.0, 200.0).a == 255
}
