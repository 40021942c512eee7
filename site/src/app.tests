import test_tabs { css, open_tab, wait }

with test_tabs

test "the water is drawn, and moves" {
  tab = open_tab("/")
  wait(200ms)
  before = tab.color_at(css("canvas"), 540, 260)
  expect before.g > before.r
  wait(2s)
  expect tab.color_at(css("canvas"), 540, 260) != before
}
