import test_tabs { wait }
import ./helpers { is_land, open_page, open_pond, pond, shows_balloon, tap }

with test_tabs

// A full flight carries it about 68 cells, which is 244 pixels across or 195 down.
test "an arrow bats the balloon that way" {
  set_time_limit(120s)
  (key, x, y) = each(
    ("left", 396.0, 359.0),
    ("right", 884.0, 359.0),
    ("up", 640.0, 166.0),
    ("down", 640.0, 552.0),
  )
  tab = open_pond()
  tab.press(key)
  wait(1600ms)
  expect shows_balloon(tab, x, y) and tab.is_visible("1 splash")
}

test "B bats it straight up, and only once while it's held" {
  tab = open_pond()
  tab.key_down("b")
  wait(1s)
  expect tab.is_visible("0 splashes")
  tab.key_repeat("b")
  wait(600ms)
  expect shows_balloon(tab, 640, 359) and tab.is_visible("1 splash")
}

test "the arrows in the menu leave the balloon alone" {
  tab = open_pond()
  tab.click("Ponds")
  tab.press("down")
  wait(1s)
  expect tab.is_visible("1 splash")
}

test "keys choose a tool, undo and redo" {
  tab = open_page()
  for i, tool in ["Bat", "Stone", "Bank", "Shallows", "Dig"] {
    tab.press("{i + 1}")
    expect tab.attribute(tool, "aria-pressed") == "true"
  }

  tap(tab, 640, 279)
  expect not is_land(tab, 640, 279)
  tab.press("ctrl+z")
  expect is_land(tab, 640, 279)
  tab.press("ctrl+shift+z")
  expect not is_land(tab, 640, 279)
}

test "Escape or Undo in the middle of a stroke drops that stroke alone" {
  set_time_limit(120s)
  tab = open_page()
  tab.press("3")
  tap(tab, 700, 600)
  tab.point_at(pond, 500, 450)
  tab.pointer_down()
  tab.press(each("escape", "ctrl+z"))
  tab.point_at(pond, 700, 450)
  tab.pointer_up()
  expect is_land(tab, 700, 600) and not is_land(tab, 500, 450) and not is_land(tab, 700, 450)
}

test "a stone can be set with the keyboard alone" {
  tab = open_pond()
  tab.press("2")
  tab.press("m")
  tab.press("m")
  expect is_land(tab, 640, 415)
}

test "the keys are listed" {
  tab = open_page()
  tab.click("Keys")
  expect tab.is_visible("Bat left")
  tab.click("Back to the pond")
  expect not tab.is_visible("Bat left")
}
