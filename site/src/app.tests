import test_tabs { css, open_tab }

test "the slate shows water at an exit and none in a blank cell" with test_tabs {
  tab = open_tab("/")
  size = tab.bounding_box(css("#board")).width
  expect tab.color_at(css("#board"), size * 0.15, size * 0.15).r > 200
  expect tab.color_at(css("#board"), size * 0.61, size * 0.21).b > 150
}
