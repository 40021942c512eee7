import test_tabs { BrowserTab, TestColor, css, open_tab, wait }
import ./helpers {
  drag, drag_cells, is_land, is_land_at_cell, open_page, open_pond, pixel_of, shows_balloon,
  shows_bobber, tap, tap_cell, visit_scene, water_box, water_color,
}

with test_tabs

test "the page opens on a mirror, which the falling balloon breaks" {
  tab = open_tab("/")
  wait(200ms)
  before = water_color(tab, 540, 380)
  expect before.g > before.r and tab.is_visible("Still as a mirror")
  wait(2s)
  expect water_color(tab, 540, 380) != before and tab.is_visible("Rippling")
}

test "the lawn surrounds the water" {
  tab = open_tab("/")
  expect tab.color_at(css("#land"), 5, 5).a == 255 and tab.color_at(css("#land"), 640, 420).a == 0
}

test "in the usual window, the water lies between the title and the tools" {
  tab = open_page()
  for (column, row, x, y) in [(0.0, 0.0, 40.35, 96.37), (336.0, 224.0, 1239.63, 736.0)] {
    pixel = pixel_of(tab, column, row)
    expect (pixel.0 - x).abs() < 0.1 and (pixel.1 - y).abs() < 0.1
  }
}

test "a tap on the water sends the balloon there" {
  tab = open_pond()
  expect tab.is_visible("0 splashes") and not shows_balloon(tab, 900, 460)
  tap(tab, 900, 500)
  wait(1600ms)
  expect tab.is_visible("1 splash") and shows_balloon(tab, 900, 460)
}

test "a balloon that's batted at the far bank rises, and stays whole in the window" {
  set_time_limit(120s)
  tab = open_pond()
  tap(tab, 640, 110)
  wait(2200ms)
  tab.press("b")
  var tops = List<Int>()
  for _ in 0..8 {
    wait(200ms)
    rows = List.filled_by(25, i => shows_balloon(tab, 640, 10.0 * F64(i)))
    expect not rows[0] and rows.count(is_red => is_red) >= 11
    tops.push(10 * (rows.find(true) else panic("it was seen")))
  }

  expect tops.any(top => top >= tops[2] + 20)
}

test "the walled pool stays a mirror until a way is dug in" {
  tab = open_page()
  visit_scene(tab, "Walled pool")
  expect tab.is_visible("The pool stays a mirror until you dig a way in.")
  (inside, outside) = (water_row(tab, 700), water_row(tab, 480))
  wait(4s)
  expect water_row(tab, 700) == inside and water_row(tab, 480) != outside
  tab.click("Dig")
  tap(tab, 630, 415)
  wait(2s)
  expect water_row(tab, 700) != inside
}

test "a bank that's drawn in a running pond keeps ripples out, until it's undone" {
  set_time_limit(120s)
  tab = open_pond()
  wait(1s)
  expect tab.is_visible("Rippling")
  tab.click("Bank")
  drag(tab, [(880, 300), (1100, 300), (1100, 500), (880, 500), (880, 300)])
  wait(200ms)
  (inside, outside) = (water_row(tab, 950), water_row(tab, 770))
  wait(4s)
  expect water_row(tab, 950) == inside and water_row(tab, 770) != outside
  tab.click("Undo")
  wait(1s)
  expect water_row(tab, 950) != inside
}

// The first two leave about 2.5 and 4.6 cells of water, and the last about 11.
test "a loop that looks closed keeps ripples out, and one with a wide gap lets them in" {
  set_time_limit(5m)
  (last, is_closed) = each((510.0, true), (516.0, true), (534.0, false))
  tab = open_pond()
  tab.click("Bank")
  drag(tab, [(780, 480), (780, 420), (910, 420), (910, 600), (780, 600), (780, last)])
  expect keeps_ripples_from(tab, 810, 500) == is_closed and is_land(tab, 770, 495) == is_closed
  tab.reload()
  expect keeps_ripples_from(tab, 810, 500) == is_closed
}

test "a bank that's joined to both shores is undone, redone, shared and dug as one" {
  set_time_limit(5m)
  tab = open_pond()
  tab.click("Bank")

  // The shores are at 112 and 684, and each end's edge is 4 cells short of one.
  drag(tab, [(900, 135), (900, 661)])
  expect joins_in(tab) == (true, true) and keeps_ripples_from(tab, 930, 415)
  tab.click("Undo")
  expect joins_in(tab) == (false, false) and not is_land(tab, 900, 400)
  tab.click("Redo")
  expect joins_in(tab) == (true, true) and joins_in(open_page()) == (true, true)
  tab.click("Dig")
  tap(tab, 900, 116)
  expect joins_in(tab) == (false, true)
}

test "a bank that ends against another leaves no knob of turf, and the bobber beyond it stays" {
  set_time_limit(120s)
  tab = open_pond()
  tab.click("Bank")
  drag_cells(tab, [(60, 70), (60, 150)])
  tab.click("Bobber")
  tap_cell(tab, 55, 110)
  tab.click("Bank")
  drag_cells(tab, [(110, 110), (64.8, 110)])
  expect shows_bobber(tab, 55, 110) and not is_land_at_cell(tab, 54.5, 109)
}

fn joins_in(tab: BrowserTab) -> (Bool, Bool) { (is_land(tab, 900, 116), is_land(tab, 900, 676)) }

test "a loop that was saved with a narrow gap still has it" {
  set_time_limit(120s)
  tab = open_page(
    saved: `{"design":{"layout":{"grid":{"columns":337,"rows":225},"marks":[{"stroke":["bank",[{"x":207.2,"y":134.5},{"x":207.2,"y":113.5},{"x":243.6,"y":113.5},{"x":243.6,"y":176.5},{"x":207.2,"y":176.5},{"x":207.2,"y":145}]]}]}}}`,
    run_for: 0s,
  )
  expect is_land(tab, 910, 500) and not keeps_ripples_from(tab, 810, 500)
}

// Watches a row of water while the balloon makes its first splashes, in the middle of the pond.
fn keeps_ripples_from(tab: BrowserTab, left: F64, y: F64) -> Bool {
  wait(200ms)
  (watched, outside) = (water_row(tab, left, y: y), water_row(tab, 480))
  wait(3s)
  expect water_row(tab, 480) != outside
  water_row(tab, left, y: y) == watched
}

fn water_row(tab: BrowserTab, left: F64, y: F64 = 415.0) -> List<TestColor> {
  List.filled_by(8, i => water_color(tab, left + 10.0 * F64(i), y))
}

test "choosing a pond starts afresh, and Undo brings back what was built" {
  tab = open_page()
  tab.click("Stone")
  tap(tab, 700, 550)
  wait(1s)
  expect tab.is_visible("1 splash")
  visit_scene(tab, "Open water")
  visit_scene(tab, "Open water")
  expect tab.is_visible("0 splashes") and not is_land(tab, 700, 550)
  tab.click("Undo")
  expect is_land(tab, 700, 550)
}

test "a ready-made pond turns to fit a phone, and so does a wide one that Undo goes back to" {
  tab = open_pond()
  tab.click("Stone")
  tap(tab, 900, 500)
  visit_scene(tab, "Open water")
  tab.resize(360, 740)
  wait(1s)
  tall = water_box(tab)
  expect tall.height > 600.0 and tall.width < 365.0
  for box in tab.bounding_boxes(css("button")) { expect 0.0 <= box.x <= 360.0 - box.width }

  tab.click("Undo")
  wait(1400ms)
  turned = water_box(tab)
  expect (turned.width.round(), turned.height.round()) == (362.0, 433.0)
  expect tab.is_visible("1 splash")
}

test "left alone, the pond is the mirror that it was, and a mark or a tap wakes it" {
  set_time_limit(120s)
  tab = open_pond()
  mirror = water_row(tab, 180)
  wait(4s)
  expect water_row(tab, 180) != mirror
  wait(40s)
  expect tab.is_visible("Still as a mirror") and tab.is_visible("5 splashes")
  expect water_row(tab, 180) == mirror
  tab.click("Shallows")
  tap(tab, 208, 415)
  wait(200ms)
  expect water_row(tab, 180) != mirror and tab.is_visible("Still as a mirror")
  tab.click("Bat")
  tap(tab, 900, 500)
  wait(2s)
  expect tab.is_visible("Rippling") and tab.is_visible("6 splashes")
}

test "random use breaks nothing" {
  set_time_limit(5m)
  open_page().run_random_steps(30)
}

test "the water mirrors the balloon below where it's drawn" {
  tab = open_pond()
  expect shows_balloon(tab, 640, 290)

  // The water's level is at 415, halfway between the two.
  (below, beside) = (water_color(tab, 640, 539), water_color(tab, 740, 539))
  expect below.r > below.g and beside.r < beside.g
}

test "the two gaps show water from side to side, with no grass over it" {
  set_time_limit(120s)
  tab = open_page()
  visit_scene(tab, "Two gaps")
  for middle in [362.0, 464.5] {
    for x in [474.0, 480.0, 486.0] {
      expect List
        .filled_by(13, i => tab.color_at(css("#land"), x, middle - 6.0 + F64(i)))
        .all(color => color.a < 128)
    }
  }
}
