import test_tabs { css, wait }
import ./helpers {
  drag, drag_cells, is_land, open_page, open_pond, pond, saved_design, saved_stones, shows_balloon,
  shows_reeds, tap, visit_scene, water_color,
}

with test_tabs

test "a tap sets a stone, and a drag sizes it" {
  tab = open_pond()
  tab.click("Stone")
  expect tab.texts(css("#hint")) == ["Tap to set a stone, or drag to choose its size."]
  tap(tab, 700, 500)
  drag(tab, [(900, 400), (1100, 400), (970, 400)])
  expect is_land(tab, 730, 500) and not is_land(tab, 745, 500)
  expect is_land(tab, 835, 400) and not is_land(tab, 822, 400)
}

test "a long drag makes a stone no larger than 30 cells, and a short one leaves the usual 11" {
  tab = open_pond()
  tab.click("Stone")
  drag_cells(tab, [(240, 110), (290, 110)])
  drag_cells(tab, [(80, 140), (84, 140)])
  expect saved_design(tab).layout.stones().map(stone => F64(stone.radius)) == [30.0, 11.0]
}

test "a bank follows the pointer, and digging opens a gap in it" {
  tab = open_pond()
  tab.click("Bank")
  drag(tab, [(740, 300), (900, 300), (900, 500)])
  expect is_land(tab, 800, 300) and is_land(tab, 900, 400) and not is_land(tab, 800, 400)
  tab.click("Dig")
  tap(tab, 800, 300)
  expect not is_land(tab, 800, 300) and is_land(tab, 900, 400)
}

test "shallows show as sand" {
  tab = open_pond()
  deep = water_color(tab, 900, 450)
  tab.click("Shallows")
  tap(tab, 900, 450)
  wait(200ms)
  expect water_color(tab, 900, 450).r > deep.r + 60
}

test "reeds stand in the water, which shows between them, until they're undone or dug" {
  set_time_limit(120s)
  tab = open_pond()
  tab.click("Reeds")
  drag(tab, [(800, 500), (1000, 500)])
  expect shows_reeds(tab, 900, 500) and not shows_reeds(tab, 900, 400)
  expect List.filled_by(20, i => is_land(tab, 800.0 + 10.0 * F64(i), 500)).count(it => it) < 8
  tab.click("Undo")
  expect not shows_reeds(tab, 900, 500)
  tab.click("Redo")
  tab.reload()
  expect shows_reeds(tab, 900, 500)
  tab.click("Dig")
  drag(tab, [(860, 505), (940, 505)])
  expect not shows_reeds(tab, 900, 500) and shows_reeds(tab, 810, 500)
}

test "Undo and Redo go a whole mark at a time" {
  tab = open_page()
  expect tab.is_disabled("Undo") and tab.is_disabled("Redo")
  tab.click("Bank")
  drag(tab, [(700, 300), (800, 300), (900, 300)])
  drag(tab, [(700, 500), (800, 500), (900, 500)])
  tab.click("Undo")
  expect is_land(tab, 750, 300) and not is_land(tab, 750, 500)
  tab.click("Redo")
  expect is_land(tab, 850, 500) and tab.is_disabled("Redo")
}

test "an interrupted touch leaves nothing, and the next one works" {
  tab = open_page()
  tab.click("Bank")
  tab.finger_down(pond, 750, 300)
  tab.finger_move(pond, 900, 300)
  expect is_land(tab, 800, 300)
  tab.cancel_touch()
  expect not is_land(tab, 800, 300) and tab.is_disabled("Undo")
  tap(tab, 800, 500)
  expect is_land(tab, 800, 500)
}

test "a second finger doesn't disturb the first one's stroke" {
  tab = open_pond()
  tab.click("Bank")
  tab.finger_down(pond, 750, 300)
  tab.finger_down(pond, 700, 500, finger: 2)
  tab.finger_move(pond, 900, 500, finger: 2)
  tab.finger_up(finger: 2)
  tab.finger_move(pond, 900, 300)
  tab.finger_up()
  expect is_land(tab, 800, 300) and not is_land(tab, 700, 500) and not is_land(tab, 900, 500)
}

test "a finger whose mark was dropped keeps others from building until it lifts" {
  tab = open_pond()
  tab.click("Stone")
  tab.finger_down(pond, 900, 300)
  tab.press("escape")
  tab.finger_down(pond, 900, 500, finger: 2)
  tab.finger_up(finger: 2)
  for key in ["m", "m"] { tab.press(key) }
  tab.finger_up()
  expect saved_stones(tab) == []
  tap(tab, 900, 500)
  expect saved_stones(tab) == [1]
}

test "a tap on the balloon builds nothing, whichever tool is in hand" {
  tab = open_page()
  tab.click("Stone")
  expect shows_balloon(tab, 339, 298)
  tap(tab, 339, 298)
  expect tab.is_disabled("Undo")
}

test "what was built is there after a reload, and what was undone isn't" {
  tab = open_pond()
  tab.click("Bank")
  drag(tab, [(750, 300), (900, 300)])
  tab.click("Stone")
  tap(tab, 400, 500)
  tab.reload()
  expect is_land(tab, 800, 300) and is_land(tab, 400, 500)
  tab.click("Stone")
  tap(tab, 900, 500)
  tab.click("Undo")
  tab.reload()
  expect is_land(tab, 400, 500) and not is_land(tab, 900, 500)
}

test "a chosen pond is there after a reload" {
  tab = open_page()
  visit_scene(tab, "Echo oval")
  tab.reload()
  expect tab.is_visible("Each splash gathers again at the other end.")
}

test "what was built can be had back on a later visit, after a look at a ready-made pond" {
  tab = open_pond()
  tab.click("Stone")
  tap(tab, 900, 500)
  visit_scene(tab, "Echo oval")
  tab.reload()
  expect not is_land(tab, 900, 500) and saved_stones(tab) == [1]
  visit_scene(tab, "Your pond")
  expect is_land(tab, 900, 500)
}

test "changing a ready-made pond doesn't cost the one that was built before" {
  set_time_limit(120s)
  tab = open_pond()
  tab.click("Stone")
  tap(tab, 900, 500)
  visit_scene(tab, "Walled pool")
  tap(tab, 400, 550)
  visit_scene(tab, "Open water")
  visit_scene(tab, "Your earlier pond")
  expect is_land(tab, 900, 500) and not is_land(tab, 400, 550)
  visit_scene(tab, "As you left it, with 2 marks.")
  expect is_land(tab, 400, 550)
  tab.click("Undo")
  expect not is_land(tab, 400, 550) and saved_stones(tab) == [1, 1]
}

test "the first of seven ponds that were built is still there" {
  set_time_limit(5m)
  tab = open_pond()
  tab.click("Stone")
  columns = [300.0, 450.0, 600.0, 750.0, 900.0]
  for x in columns { tap(tab, x, 600) }
  for choice in Scene.all.filter(choice => choice != :open) {
    visit_scene(tab, choice.title)
    tap(tab, 1000, 400)
  }

  visit_scene(tab, "Open water")
  tab.reload()
  tab.click("Ponds")
  expect tab.count(css("[role=menuitem]"), showing: "As you left it") == 7
  wait(100ms)
  pictures = List.filled_by(7, i => {
    picture = css(".own:nth-child({i + 1} of .own) canvas")
    [32.0, 36.0].map(y => List.filled_by(24, x => tab.color_at(picture, 12.0 + 3.0 * F64(x), y)))
  })

  expect Set.of(pictures).size == 7
  tab.click(css(".own:last-child .choose"))
  expect columns.all(x => is_land(tab, x, 600))
}
