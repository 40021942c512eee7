import test_tabs { css, open_tab, wait }
import ./helpers { open_pond, shows_balloon, tap }

with test_tabs

test "the water is drawn, and moves" {
  tab = open_tab("/")
  wait(200ms)
  before = tab.color_at(css("#water"), 540, 260)
  expect before.g > before.r
  wait(2s)
  expect tab.color_at(css("#water"), 540, 260) != before
}

test "the lawn surrounds the water" {
  tab = open_tab("/")
  expect tab.color_at(css("#land"), 5, 5).a == 255 and tab.color_at(css("#land"), 640, 400).a == 0
}

test "a tap on the water sends the balloon there" {
  tab = open_pond()
  expect tab.is_visible("0 splashes") and not shows_balloon(tab, 900, 460)
  tap(tab, 900, 500)
  wait(1600ms)
  expect tab.is_visible("1 splash") and shows_balloon(tab, 900, 460)
}
