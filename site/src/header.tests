import random
import test_tabs { BrowserTab, css, wait }
import ./helpers {
  listed, open_page, open_pond, pond, save_with_shelf, saved_design, shows_balloon, tap, tap_cell,
  visit_scene, water_color, with_stones,
}
import ./rules/grid { point }
import ./rules/grids { usual_grid }
import ./rules/layout { Layout, Mark, Stone }

with test_tabs

test "with 30 kept ponds on a phone, the ready-made ones are in sight and any can be chosen" {
  set_time_limit(5m)
  tab = open_page(saved: save_with_shelf(List.filled_by(30, i => with_stones(i + 2))))
  tab.resize(390, 800)
  for count in [31, 16, 2] {
    tab.click("Ponds")
    for scene in Scene.all {
      box = tab.bounding_box(css("[role=menuitem]", showing: scene.title))
      expect 0.0 <= box.y <= 800.0 - box.height and 0.0 <= box.x <= 390.0 - box.width
    }

    tab.click(css("[role=menuitem]", showing: "with {count} marks"))
    expect saved_design(tab).layout == with_stones(count)
  }
}

const picture = css(".own canvas")

// What the only picture shows at a place on the usual grid.
fn pictured_at(tab: BrowserTab, x: F64, y: F64) -> Str {
  color = tab.color_at(picture, x * 96.0 / 336.0, 32.0 + (y - 112.0) * 0.8 * 96.0 / 336.0)
  match color.r {
    0..=55 => "water"
    56..=130 => "turf"
    _ if color.g < 100 => "bobber"
    _ if color.b < 100 => "reeds"
    131..=205 => "sand"
    else => "stone"
  }
}

test "a pond's picture has its shore, banks, stones and shallows, less what was dug" {
  set_time_limit(120s)
  marks: List<Mark> = [
    :stroke(:bank, [point(100, 60), point(100, 180)]),
    :stroke(:shallows, [point(70, 80), point(160, 80), point(160, 180)]),
    :stone(Stone { center: point(220, 80), radius: 11 }),
    :stone(Stone { center: point(220, 140), radius: 20 }),
    :stroke(:dig, [point(60, 140), point(290, 140)]),
    :stroke(:shallows, [point(280, 140)]),
    :stroke(:bank, [point(70, 140)]),
  ]
  tab = open_page(saved: save_with_shelf([Layout { grid: usual_grid, marks }]))
  tab.click("Ponds")
  upper = [5.0, 100.0, 160.0, 220.0, 280.0].map(x => pictured_at(tab, x, 80))
  expect upper == ["turf", "turf", "sand", "stone", "water"]
  dug = [70.0, 100.0, 160.0, 220.0, 280.0].map(x => pictured_at(tab, x, 140))
  expect dug == ["turf", "water", "water", "water", "sand"]
  expect pictured_at(tab, 220, 154) == "water"
}

test "a pond's picture has its reeds, in the water alone and less what was dug" {
  set_time_limit(120s)
  marks: List<Mark> = [
    :stroke(:bank, [point(100, 60), point(100, 180)]),
    :stroke(:reeds, [point(0, 110), point(240, 110)]),
    :stroke(:dig, [point(160, 60), point(160, 180)]),
  ]
  tab = open_page(saved: save_with_shelf([Layout { grid: usual_grid, marks }]))
  tab.click("Ponds")
  row = [3.0, 60.0, 100.0, 160.0, 220.0, 280.0].map(x => pictured_at(tab, x, 110))
  expect row == ["turf", "reeds", "turf", "water", "reeds", "water"]
}

test "a pond's picture has its bobbers, less those that were dug or built over" {
  set_time_limit(120s)
  bobbers = [60.0, 100.0, 160.0, 220.0].map(x => Mark.bobber(point(x, 110)))
  marks: List<Mark> = [
    :stroke(:bank, [point(100, 60), point(100, 180)]),
    :stroke(:dig, [point(160, 60), point(160, 180)]),
    :stone(Stone { center: point(220, 110), radius: 11 }),
  ]
  tab = open_page(saved: save_with_shelf([Layout { grid: usual_grid, marks: bobbers + marks }]))
  tab.click("Ponds")
  row = [60.0, 100.0, 160.0, 220.0].map(x => pictured_at(tab, x, 110))
  expect row == ["bobber", "turf", "water", "stone"]
}

test "a finger, a double click or a held key removes just one pond" {
  set_time_limit(5m)
  tab = open_page(saved: save_with_shelf([1, 2, 30].map(with_stones)))
  tab.click("Ponds")
  match each(0..3) {
    0 => tab.tap("Remove pond 2")
    1 => tab.double_click("Remove pond 2")
    else => {
      for key in ["end", "up", "up"] { tab.press(key) }
      tab.key_down("enter")
      tab.key_repeat("enter")
      tab.key_up("enter")
    }
  }

  expect listed(tab) == [1, 30]

  // A pond's picture moves up with it.
  tab.click("Remove pond 1")
  expect pictured_at(tab, 200, 170) == "stone"
}

fn item(title: Str) -> Text { css("[role=menuitem]", showing: title) }

fn middle_of(tab: BrowserTab, target: Str) -> (F64, F64) {
  box = tab.bounding_box(target)
  (box.x + box.width / 2.0, box.y + box.height / 2.0)
}

fn touch(tab: BrowserTab, x: F64, y: F64) {
  tab.finger_down(pond, x, y)
  tab.finger_up()
}

test "a double click on a pond of one's own opens it, and digs nothing" {
  set_time_limit(120s)
  tab = open_pond()
  tab.click("Stone")
  tap_cell(tab, 280, 130)
  built = saved_design(tab).layout
  visit_scene(tab, "Echo oval")
  for button in ["Dig", "Ponds"] { tab.click(button) }
  tab.double_click(item("Your pond"))
  expect saved_design(tab).layout == built and built.marks.size == 1
  tab.click("Undo")
  expect saved_design(tab).scene == :oval
}

test "a double click or tap on a ready-made pond sets no stone, but a tap a second later does" {
  set_time_limit(120s)
  tab = open_pond()
  for button in ["Stone", "Ponds"] { tab.click(button) }
  (x, y) = middle_of(tab, item("Walled pool"))
  if each(false, true) {
    tab.tap(item("Walled pool"))
    touch(tab, x, y)
  } else {
    tab.double_click(item("Walled pool"))
  }

  expect saved_design(tab).scene == :pool
  wait(1s)
  tap(tab, x, y)
  expect saved_design(tab).layout.stones().size == 1
}

// A hand drifts between the two, and a finger more than a mouse.
fn press_twice(tab: BrowserTab, target: Str, is_finger: Bool, drift: F64) {
  (x, y) = middle_of(tab, target)
  if is_finger { tab.tap(target) } else { tab.click(target) }
  wait(400ms)
  if is_finger { touch(tab, x + 25.0 * drift, y) } else { tap(tab, x + 5.0 * drift, y) }
}

test "no control that uncovers the pond lets a second press through to it, whatever's in hand" {
  set_time_limit(10m)
  is_finger = each(false, true)
  tab = open_page(saved: save_with_shelf([with_stones(1)]))

  // In a shorter window, the list of keys ends over the tools.
  tab.resize(if is_finger { 390 } else { 1280 }, 1300)
  wait(1s)
  var chance = random.new(1)
  titles: List<Text> = Scene.all.map(scene => Text(scene.title)) + ["Your pond"]
  for target in titles.map(title => item(title)) + ["Back to the pond"] {
    tab.press("{2 + chance.below(6)}")
    if target == "Back to the pond" { tab.press("?") } else { tab.click("Ponds") }
    press_twice(tab, target, is_finger, 2.0 * chance.float() - 1.0)
    expect saved_design(tab).ponds() == [with_stones(1)]
  }
}

test "a double click in Ponds doesn't bat the balloon, and a tap elsewhere builds at once" {
  set_time_limit(120s)
  tab = open_page()
  tab.click("Ponds")
  press_twice(tab, item("Open water"), false, 0)
  wait(1s)
  expect shows_balloon(tab, 640, 370)
  for button in ["Stone", "Ponds"] { tab.click(button) }
  (x, y) = middle_of(tab, item("Open water"))
  tab.click(item("Open water"))
  tap(tab, x - 20.0, y)
  expect saved_design(tab).layout.stones().size == 1
}

test "Glow is off when the page opens, and its button and its key turn it on and off" {
  set_time_limit(120s)
  tab = open_pond()
  tab.click("Bobber")
  tap_cell(tab, 260, 112)
  wait(2s)
  expect tab.attribute("Glow", "aria-pressed") == "false" and not is_golden(tab)
  tab.click("Glow")
  expect tab.attribute("Glow", "aria-pressed") == "true" and is_golden(tab)
  tab.press("g")
  expect not is_golden(tab)
  tab.press("g")
  expect is_golden(tab)
  tab.reload()
  expect tab.attribute("Glow", "aria-pressed") == "false"
}

// This looks along a whole wavelength beside the bobber, since a crest's own light is golden too.
fn is_golden(tab: BrowserTab) -> Bool {
  wait(200ms)
  List.filled_by(6, i => water_color(tab, 900.0 + 10.0 * F64(i), 416)).all(color => color.r > 150)
}
