import test_tabs { BrowserTab, css, wait }
import ./helpers {
  air_color, drag, is_bobbing, is_land_at_cell, open_page, open_pond, pixel_of, pond,
  save_with_marks, saved_design, saved_stones, shows_balloon, shows_bobber, shows_reeds, tap,
  tap_cell,
}

with test_tabs

test "a tap on one side of the balloon bats it the other way" {
  side = each(-1.0, 1.0)
  tab = open_pond()
  expect shows_balloon(tab, 640.0 + 40.0 * side, 290)
  tap(tab, 640.0 + 40.0 * side, 290)
  wait(1600ms)
  expect shows_balloon(tab, 640.0 - 244.0 * side, 359)
}

test "where the balloon covers a bobber the tap is the balloon's, and just beside it the bobber's" {
  set_time_limit(120s)
  (column, is_covered) = each((176.0, true), (186.0, false))
  marks: List<Mark> = [:bobber(point(column, 70)), :bobber(point(260, 140))]
  tab = open_page(saved: save_with_marks(marks), run_for: 200ms)
  expect shows_balloon(tab, 640, 290)
  tap_cell(tab, column, 68)
  wait(1s)
  expect tab.is_visible("0 splashes") == is_covered and is_bobbing(tab, 260, 140) == is_covered
}

test "a pale ring under a resting mouse shows what the tool would cover, and builds nothing" {
  set_time_limit(120s)
  tab = open_pond()
  saved = tab.stored(:local, "pond")
  rings: List<(Text, F64)> = [
    ("Stone", 11), ("Bank", 4), ("Shallows", 15), ("Dig", 9), ("Bobber", 3), ("Reeds", 15),
  ]
  for (tool, radius) in rings {
    hover_with(tab, tool)
    for (x, y) in [(1.0, 0.0), (-1.0, 0.0), (0.0, 1.0), (0.0, -1.0)] {
      within = air_color(tab, 260.0 + x * (radius - 0.6), 140.0 + y * (radius - 0.6))
      beyond = air_color(tab, 260.0 + x * (radius + 0.6), 140.0 + y * (radius + 0.6))
      expect 0 < within.a < 255 and min(within.r, min(within.g, within.b)) > 200 and beyond.a == 0
    }
  }

  hover_with(tab, "Bat")
  expect List.filled_by(17, i => air_color(tab, 260.0 + F64(i), 140)).all(color => color.a == 0)
  expect tab.stored(:local, "pond") == saved and not is_land_at_cell(tab, 260, 140)
}

fn hover_with(tab: BrowserTab, tool: Str) {
  tab.click(tool)
  (x, y) = pixel_of(tab, 260, 140)
  tab.point_at(pond, x, y)
}

test "a right click sets no stone, and a left click then does" {
  tab = open_pond()
  hover_with(tab, "Stone")
  tab.right_click(pond)
  expect not is_land_at_cell(tab, 260, 140) and saved_stones(tab) == []
  tap_cell(tab, 260, 140)
  expect is_land_at_cell(tab, 260, 140) and saved_stones(tab) == [1]
}

fn hint(tab: BrowserTab) -> Text { tab.texts(css("#hint"))[0] }

fn bobbers_shown(tab: BrowserTab) -> Int {
  List.filled_by(13, i => shows_bobber(tab, 50.0 + 20.0 * F64(i), 170)).count(it => it)
}

test "twelve bobbers are set and no more, and are built over, undone, dug and kept like any mark" {
  set_time_limit(5m)
  tab = open_pond()
  tab.click("Bobber")
  usual = hint(tab)
  tap(tab, 20, 400)
  expect hint(tab) == "A bobber needs water to float in."
  for i in 0..12 { tap_cell(tab, 50.0 + 20.0 * F64(i), 170) }
  expect hint(tab) == usual
  tap_cell(tab, 290, 170)
  expect hint(tab) == "A pond holds twelve bobbers. Dig one away to set another."
  expect bobbers_shown(tab) == 12
  tab.click("Undo")
  expect bobbers_shown(tab) == 11 and hint(tab) == usual
  tab.click("Redo")

  wait(200ms)
  tab.press("s")
  wait(1s)
  tab.click("Stone")
  tap_cell(tab, 58, 170)
  expect bobbers_shown(tab) == 11
  tab.click("Undo")
  expect bobbers_shown(tab) == 12 and not is_bobbing(tab, 50, 170)

  tab.click("Dig")
  tap_cell(tab, 70, 170)
  tab.click("Reeds")
  drag(tab, [(800, 300), (1000, 300)])
  tab.reload()
  for seen in [tab, open_page()] {
    expect bobbers_shown(seen) == 11
      and not shows_bobber(seen, 70, 170)
      and shows_reeds(seen, 900, 300)
  }
}

test "a stone or a bank removes a bobber only if it's over it when it's finished" {
  set_time_limit(120s)
  tab = open_pond()
  tab.click("Bobber")
  tap_cell(tab, 260, 140)
  (x, y) = pixel_of(tab, 260, 140)
  tab.click("Stone")
  drag(tab, [(x + 50.0, y), (x + 150.0, y), (x + 80.0, y)])
  expect is_bobbing(tab, 260, 140)

  tab.click("Bank")
  tab.finger_down(pond, x, y - 100.0)
  tab.finger_move(pond, x, y + 100.0)
  expect not shows_bobber(tab, 260, 140)
  tab.cancel_touch()
  expect is_bobbing(tab, 260, 140)
  drag(tab, [(x, y - 100.0), (x, y + 100.0)])
  tab.click("Dig")
  tap(tab, x - 40.0, y)
  expect saved_design(tab).layout.bobbers().is_empty() and not shows_bobber(tab, 260, 140)
}
