import test_tabs { css, open_tab, wait }

with test_tabs

test "the page opens on a lit drawing" {
  tab = open_tab("/")
  wait(3s)
  floor = tab.bounding_box(css("#light")).width

  // The bottom of the swan's body is at (10, 198).
  expect tab.color_at(css("#light"), floor * 0.51, floor * 0.699).r > 200
  expect tab.color_at(css("#light"), floor * 0.5, floor * 0.1).r < 60
}
