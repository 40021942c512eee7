// Saves that are old, unreadable or refused. Those of several tabs are in tabs.tests.
import test_tabs { css }
import ./helpers {
  design_in, is_land, one_stone, open_page, open_pond, saved_design, saved_stones, shows_balloon,
  tap, tap_cell, visit_scene,
}
import ./rules/terrain { Terrain }

with test_tabs

test "a pond that was saved with no shelf still opens" {
  tab = open_page(saved: one_stone, run_for: 0s)
  expect is_land(tab, 900, 500) and not is_land(tab, 640, 279)
}

test "a pond that was saved before there were bobbers or reeds opens as it was, with its shelf" {
  set_time_limit(120s)
  saved = `{"design":{"layout":{"grid":{"columns":337,"rows":225},"marks":[{"stroke":["bank",[{"x":240,"y":60},{"x":240,"y":160}]]},{"stroke":["dig",[{"x":240,"y":112}]]}]},"shelf":[{"grid":{"columns":337,"rows":225},"marks":[{"stroke":["shallows",[{"x":90,"y":90}]]},{"stone":{"center":{"x":100,"y":141},"radius":11}}]}]}}`
  tab = open_page(saved: saved, run_for: 0s)
  before = design_in(saved)
  expect is_land(tab, 897, 500) and not is_land(tab, 897, 416)
  visit_scene(tab, "Your pond")
  expect is_land(tab, 400, 500) and saved_design(tab).ponds() == before.ponds().reversed()
  for layout in before.ponds() {
    expect Terrain(layout).bobbers.is_empty() and Terrain(layout).reeds.all(reeds => reeds == 0)
  }
}

test "a saved pond that can't be read gives way to the stone garden" {
  tab = open_page(saved: `{"design":{"layout":{"grid":{"columns":99999,"rows":0}}}}`, run_for: 0s)
  expect is_land(tab, 640, 279) and not is_land(tab, 640, 400)
}

test "a save that can't be read is untouched until the next, which first copies it aside" {
  tab = open_page(saved: "not a pond")
  expect is_land(tab, 640, 279) and tab.stored(:local, "pond") == "not a pond"
  expect tab.stored(:local, "pond.unread") is none
  tab.click("Stone")
  tap_cell(tab, 260, 170)
  expect tab.stored(:local, "pond.unread") == "not a pond" and saved_stones(tab) == [6]
}

test "a saved pond that's smaller than the balloon still opens, and another can be chosen" {
  tab = open_page(saved: `{"design":{"layout":{"grid":{"columns":8,"rows":8},"marks":[]}}}`)
  expect is_land(tab, 640, 400)
  visit_scene(tab, "Open water")
  expect shows_balloon(tab, 640, 290)
}

test "the page says that a save was refused until one succeeds, and what was saved stays" {
  set_time_limit(120s)
  tab = open_pond()
  tab.click("Stone")
  tap(tab, 900, 500)
  before = tab.stored(:local, "pond")
  expect not tab.is_visible(css("#unsaved"))
  tab.set_storage_full(true)
  visit_scene(tab, "Open water")
  tap(tab, 400, 550)
  expect tab.is_visible(css("#unsaved")) and tab.stored(:local, "pond") == before
  tab.set_storage_full(false)
  tap(tab, 700, 600)
  expect not tab.is_visible(css("#unsaved")) and saved_stones(tab) == [2, 1]
}
