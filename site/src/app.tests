import test_tabs { css, open_tab, wait }

with test_tabs

test "the water is drawn, and moves" {
  tab = open_tab("/")
  wait(200ms)
  before = tab.color_at(css("#water"), 540, 260)
  expect before.g > before.r
  wait(2s)
  expect tab.color_at(css("#water"), 540, 260) != before
}

test "the lawn surrounds the water" {
  tab = open_tab("/")
  expect tab.color_at(css("#land"), 5, 5).a == 255 and tab.color_at(css("#land"), 640, 400).a == 0
}
