import test_tabs { BrowserTab, wait }
import ./helpers {
  drag, is_bobbing, is_land, open_page, open_pond, pond, saved_design, shows_balloon, tap,
  visit_scene,
}

with test_tabs

// A full flight carries it about 68 cells, which is 244 pixels across or 195 down.
test "an arrow bats the balloon that way" {
  set_time_limit(120s)
  (key, x, y) = each(
    ("left", 396.0, 359.0),
    ("right", 884.0, 359.0),
    ("up", 640.0, 166.0),
    ("down", 640.0, 552.0),
  )
  tab = open_pond()
  tab.press(key)
  wait(1600ms)
  expect shows_balloon(tab, x, y) and tab.is_visible("1 splash")
}

test "B bats it straight up, and only once while it's held" {
  tab = open_pond()
  tab.key_down("b")
  wait(1s)
  expect tab.is_visible("0 splashes")
  tab.key_repeat("b")
  wait(600ms)
  expect shows_balloon(tab, 640, 359) and tab.is_visible("1 splash")
}

test "the arrows in the menu leave the balloon alone" {
  tab = open_pond()
  tab.click("Ponds")
  tab.press("down")
  wait(1s)
  expect tab.is_visible("1 splash")
}

test "keys choose a tool, undo and redo" {
  tab = open_page()
  for i, tool in ["Bat", "Stone", "Bank", "Shallows", "Dig", "Bobber", "Reeds"] {
    tab.press("{i + 1}")
    expect tab.attribute(tool, "aria-pressed") == "true"
  }

  tab.press("5")
  tap(tab, 640, 279)
  expect not is_land(tab, 640, 279)
  tab.press("ctrl+z")
  expect is_land(tab, 640, 279)
  tab.press("ctrl+shift+z")
  expect not is_land(tab, 640, 279)
}

test "Escape or Undo in the middle of a stroke drops that stroke alone" {
  set_time_limit(120s)
  tab = open_page()
  tab.press("3")
  tap(tab, 700, 600)
  tab.point_at(pond, 500, 450)
  tab.pointer_down()
  tab.press(each("escape", "ctrl+z"))
  tab.point_at(pond, 700, 450)
  tab.pointer_up()
  expect is_land(tab, 700, 600) and not is_land(tab, 500, 450) and not is_land(tab, 700, 450)
}

test "a stone can be set with the keyboard alone" {
  tab = open_pond()
  tab.press("2")
  tab.press("m")
  tab.press("m")
  expect is_land(tab, 640, 415)
}

test "whatever a tool builds with a drag, it builds with the keys" {
  set_time_limit(5m)
  tool = each(Tool.all.filter(tool => tool != :bat))
  tab = open_page()
  tab.click(tool.label)

  // From 16 cells above the middle to 36 above it.
  drag(tab, [(640, 370.5), (640, 313.4)])
  dragged = last_mark(tab)
  tab.press("ctrl+z")
  for _ in 0..4 { tab.press("shift+up") }
  tab.press("m")
  for _ in 0..5 { tab.press("shift+up") }
  tab.press("m")
  expect last_mark(tab) == dragged
}

test "a mark that the keys began is kept, whatever is done next" {
  set_time_limit(5m)
  tab = open_pond()
  visit_scene(tab, "Echo oval")
  for key in ["ctrl+z", "2", "shift+left", "shift+down", "m"] { tab.press(key) }
  for _ in 0..2 { tab.press("shift+right") }
  expect tab.is_visible("Shift and the arrows drag. M ends the mark, and Esc drops it.")
  match each(0..4) {
    0 => tab.press("3")
    1 => tap(tab, 900, 500)
    2 => visit_scene(tab, "Two gaps")
    else => for key in ["ctrl+shift+z", "m"] { tab.press(key) }
  }

  expect (tab.stored(:local, "pond") else "").contains(`{"center":{"x":164,"y":116},"radius":8}`)
}

test "a bank is joined as it ends, whether by the keys or by a finger" {
  set_time_limit(120s)
  tab = open_pond()
  tab.press("2")
  tap(tab, 711, 415)
  tab.press("3")
  is_by_keys = each(true, false)
  if is_by_keys { tab.press("m") } else { tab.finger_down(pond, 640, 415) }
  expect is_land(tab, 640, 415) and not is_land(tab, 663, 415)
  if is_by_keys { tab.press("m") } else { tab.finger_up() }
  expect is_land(tab, 663, 415)
}

// The last mark that was saved, to the nearest cell.
fn last_mark(tab: BrowserTab) -> Text {
  saved = saved_design(tab).layout
  area = saved.grid
  match saved.marks.last() else panic("the garden has marks") {
    :stone(stone) => "stone of {stone.radius.round()} at {area.cell_at(stone.center)}"
    :stroke(brush, path) => {
      "{brush.name} from {area.cell_at(path[0])} to {area.cell_at(path[path.size - 1])}"
    }
    :bobber(place) => "bobber at {area.cell_at(place)}"
  }
}

test "the keys say why they set no bobber on land, and set none on another" {
  set_time_limit(120s)
  tab = open_pond()
  for key in ["2", "m", "m", "6", "m"] { tab.press(key) }
  expect tab.is_visible("A bobber needs water to float in.")
  for _ in 0..8 { tab.press("shift+down") }
  for key in ["m", "m"] { tab.press(key) }
  expect is_bobbing(tab, 168, 144)
  tab.press("m")
  wait(1s)
  expect not is_bobbing(tab, 168, 144) and saved_design(tab).layout.marks.size == 2
  tab.key_down("s")
  wait(200ms)
  tab.key_repeat("s")
  wait(1s)
  expect is_bobbing(tab, 168, 144)
}

test "the keys are listed" {
  tab = open_page()
  tab.click("Keys")
  expect tab.is_visible("Bat left")
  tab.click("Back to the pond")
  expect not tab.is_visible("Bat left")
}
