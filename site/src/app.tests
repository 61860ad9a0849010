import test_tabs { css, open_tab, wait }

with test_tabs

test "the salmon is dropped on the ice" {
  tab = open_tab("/")
  wait(2s)
  scale = tab.bounding_box(css("#stall")).width / 1400.0
  expect tab.color_at(css("#stall"), 540.0 * scale, 585.0 * scale).a == 255
  expect tab.color_at(css("#stall"), 840.0 * scale, 585.0 * scale).a == 0
}
