// A pond in a window that changes shape. How one turns is in turning.tests.
import test_tabs { wait }
import ./helpers {
  is_land, open_page, open_pond, resize, sideways, tap, upright, visit_scene, water_box,
}

with test_tabs

test "a pond that someone has built keeps its marks when the window changes shape" {
  tab = open_pond()
  tab.click("Stone")
  tap(tab, 941, 415)
  tab.resize(700, 800)
  wait(1s)
  expect is_land(tab, 525, 394) and not is_land(tab, 485, 394)
  tab.resize(640, 800)
  wait(1s)
  expect is_land(tab, 320, 569) and not is_land(tab, 320, 529)
}

test "Undo and Redo bring back ready-made ponds that fit a phone that has been turned" {
  set_time_limit(120s)
  tab = open_page()
  resize(tab, sideways)
  visit_scene(tab, "Echo oval")
  resize(tab, upright)
  tab.click("Undo")
  garden = water_box(tab)
  tab.click("Redo")
  expect tab.is_visible("Each splash gathers again at the other end.") and water_box(tab) == garden
  visit_scene(tab, "Stone garden")
  expect water_box(tab) == garden
}

table WayBack | keys: Str {
  undo_choice | "ctrl+z"
  redo_choice | "ctrl+shift+z"
  undo_mark   | "ctrl+z"
  undo_midway | "ctrl+z"
  drop_mark   | "escape"
}

test "however a ready-made pond comes back, it's as large as a fresh one" {
  set_time_limit(5m)
  way = each(WayBack.all)
  tab = open_page()
  match way {
    :undo_choice | :redo_choice => visit_scene(tab, "Two gaps")
    :undo_mark => for key in ["2", "m", "m"] { tab.press(key) }
    :undo_midway | :drop_mark => for key in ["2", "m"] { tab.press(key) }
  }

  if way == :redo_choice { tab.press("ctrl+z") }
  resize(tab, upright)
  tab.press(way.keys)
  returned = water_box(tab)
  visit_scene(tab, "Open water")
  expect returned == water_box(tab)
}
