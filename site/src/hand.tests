import test_tabs { wait }
import ./helpers { open_pond, shows_balloon, tap }

with test_tabs

test "a tap on one side of the balloon bats it the other way" {
  side = each(-1.0, 1.0)
  tab = open_pond()
  expect shows_balloon(tab, 640.0 + 40.0 * side, 290)
  tap(tab, 640.0 + 40.0 * side, 290)
  wait(1600ms)
  expect shows_balloon(tab, 640.0 - 244.0 * side, 359)
}
