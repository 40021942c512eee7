// A pond of one's own turns with the window. Places are cells as they lie on the screen.
import test_tabs { BrowserTab, TestColor, css, wait }
import ./helpers {
  drag_cells, is_bobbing, is_land_at_cell, open_page, open_pond, pixel_of, pond, resize,
  saved_design, shows_balloon, shows_lone_bobber, shows_reeds, sideways, store_design, upright,
  visit_scene, water_box, water_color,
}
import ./rules/grid { point }
import ./rules/layout { Mark, Stone }

with test_tabs

fn pixels_across(tab: BrowserTab) -> (F64, F64) {
  box = water_box(tab)
  (box.width.round(), box.height.round())
}

fn is_tall(tab: BrowserTab) -> Bool { pixels_across(tab).0 < pixels_across(tab).1 }

fn use(tab: BrowserTab, tool: Str, path: [(F64, F64)]) {
  tab.click(tool)
  drag_cells(tab, path)
  wait(200ms)
}

// A stone of the usual size has a radius of 11 cells.
fn has_stone(tab: BrowserTab, column: F64, row: F64) -> Bool {
  [-9.0, 9.0].all(
    off => is_land_at_cell(tab, column + off, row) and is_land_at_cell(tab, column, row + off)
  )
    and not is_land_at_cell(tab, column + 13.0, row)
    and not is_land_at_cell(tab, column, row + 13.0)
}

// Sand is less blue than deep water, and less red than the balloon's reflection.
fn is_shallow(tab: BrowserTab, column: F64, row: F64) -> Bool {
  (x, y) = pixel_of(tab, column, row)
  color = water_color(tab, x, y)
  color.g > color.r > 70 and 3 * color.r > 2 * color.b
}

// A pond of one's own that was built in a sideways window, with a stone, a bobber and shallows.
fn open_built() -> BrowserTab {
  tab = open_pond(window: sideways)
  use(tab, "Stone", [(100, 50)])
  use(tab, "Bobber", [(240, 78)])
  use(tab, "Shallows", [(150, 100), (190, 100)])
  tab
}

test "a wide pond turns clockwise with its marks, and comes back exactly as it was" {
  set_time_limit(5m)
  tab = open_built()
  (saved, land) = (tab.stored(:local, "pond"), land_colors(tab))
  resize(tab, upright)
  expect pixels_across(tab) == (381.0, 672.0)
  expect has_stone(tab, 105, 100) and shows_lone_bobber(tab, 77, 240)
  expect is_shallow(tab, 55, 142) and is_shallow(tab, 55, 198)
  expect not is_shallow(tab, 55, 125) and not is_shallow(tab, 55, 215)
  resize(tab, sideways)
  expect has_stone(tab, 100, 50) and shows_lone_bobber(tab, 240, 78)
  expect is_shallow(tab, 142, 100) and is_shallow(tab, 198, 100)
  expect tab.stored(:local, "pond") == saved and land_colors(tab) == land
}

fn land_colors(tab: BrowserTab) -> List<TestColor> {
  List.filled_by(40, i => tab.color_at(css("#land"), 20.0 * F64(i), 60.0 + 8.0 * F64(i % 10)))
}

test "a tall pond turns the other way, after a reload too, and if it was saved before ponds turned" {
  set_time_limit(5m)
  tab = open_pond(window: upright)
  if each(false, true) {
    use(tab, "Stone", [(50, 100)])
  } else {
    tab.store(
      :local,
      "pond",
      `{"design":{"layout":{"grid":{"columns":156,"rows":344},"marks":[{"stone":{"center":{"x":50,"y":100},"radius":11}}]},"shelf":[]}}`,
    )
  }

  resize(tab, sideways)
  expect pixels_across(tab) == (743.0, 269.0) and has_stone(tab, 100, 105)
  tab.reload()
  expect pixels_across(tab) == (743.0, 269.0) and has_stone(tab, 100, 105)
}

test "it turns for cells that are 1.4 times as large, and not for 1.2 times" {
  set_time_limit(5m)
  tab = open_built()
  for width in [700, 600, 700] {
    resize(tab, (width, 800))
    expect is_tall(tab) == (width == 600)
  }
}

test "keys and taps go by the screen, and Undo and Redo work across a turn" {
  set_time_limit(5m)
  tab = open_built()
  resize(tab, upright)
  expect not shows_balloon(tab, 330, 370)
  tab.press("right")
  wait(1400ms)
  expect shows_balloon(tab, 330, 370)

  use(tab, "Stone", [(60, 280)])
  expect has_stone(tab, 60, 280)
  resize(tab, sideways)
  expect has_stone(tab, 280, 95)
  tab.click("Undo")
  expect not is_land_at_cell(tab, 280, 95) and is_shallow(tab, 195, 100)
  tab.click("Undo")
  wait(200ms)
  expect not is_shallow(tab, 195, 100) and shows_lone_bobber(tab, 240, 78)
  resize(tab, upright)
  for _ in 0..2 { tab.click("Redo") }
  wait(200ms)
  expect has_stone(tab, 60, 280) and is_shallow(tab, 55, 170) and tab.is_disabled("Redo")
}

// The tabs of a test's browser share one window, so this passes a save on to another browser.
fn pass_on(from: BrowserTab, to: BrowserTab) {
  to.store(:local, "pond", from.stored(:local, "pond"))
  wait(200ms)
}

test "each tab suits its own window, and Ponds has the pond once, as it was built" {
  set_time_limit(5m)
  (wide, tall) = (open_built(), open_page(window: upright, browser: "phone"))
  pass_on(wide, tall)
  expect has_stone(wide, 100, 50) and has_stone(tall, 105, 100) and is_tall(tall)
  use(tall, "Dig", [(105, 100)])
  pass_on(tall, wide)
  expect not is_land_at_cell(tall, 105, 100)
    and not is_land_at_cell(wide, 100, 50)
    and not is_tall(wide)

  visit_scene(tall, "Stone garden")
  tall.click("Ponds")
  wait(200ms)
  expect tall.count(css(".own")) == 1

  // A tall picture would have turf at both of these.
  expect [15.0, 80.0].all(x => tall.color_at(css(".own canvas"), x, 32).r < 55)
  tall.click(css(".own .choose"))
  pass_on(tall, wide)
  expect is_tall(tall) and shows_lone_bobber(tall, 77, 240) and shows_lone_bobber(wide, 240, 78)
}

fn press(tab: BrowserTab, key: Str, times: Int) {
  for _ in 0..times { tab.press(key) }
}

// It runs from (251.5, 37.5) to (291.5, 37.5), and hasn't been ended.
fn begin_reeds(tab: BrowserTab) {
  tab.press("7")
  press(tab, "shift+up", 10)
  press(tab, "shift+right", 20)
  tab.press("m")
  press(tab, "shift+right", 10)
}

fn has_reeds(tab: BrowserTab, column: F64, row: F64) -> Bool {
  (x, y) = pixel_of(tab, column, row)
  shows_reeds(tab, x, y)
}

type Ending = key | other_tool | escape | undo | removal

test "a turn waits for a stroke of the keys to end, however it ends" {
  set_time_limit(5m)
  ending = each(Ending.all)
  tab = open_pond(window: sideways)
  use(tab, "Stone", [(60, 80)])
  visit_scene(tab, "Open water")
  use(tab, "Stone", [(100, 50)])
  begin_reeds(tab)
  resize(tab, upright)
  expect not is_tall(tab)
  match ending {
    :key => tab.press("m")
    :other_tool => tab.press("1")
    :escape => tab.press("escape")
    :undo => tab.press("ctrl+z")
    :removal => for button in ["Ponds", "Remove pond 1"] { tab.click(button) }
  }

  expect is_tall(tab) and has_stone(tab, 105, 100)
  expect has_reeds(tab, 117, 271) == (ending is not :escape | :undo)
}

test "a ready-made pond's first mark holds up the turn too, under a finger that goes on drawing" {
  set_time_limit(120s)
  tab = open_pond(window: sideways)
  tab.click("Bank")
  (x, y) = pixel_of(tab, 60, 50)
  tab.finger_down(pond, x, y)
  resize(tab, upright)
  expect not is_tall(tab)
  (end_x, end_y) = pixel_of(tab, 120, 50)
  tab.finger_move(pond, end_x, end_y)
  tab.finger_up()
  expect is_tall(tab) and is_land_at_cell(tab, 105, 62) and is_land_at_cell(tab, 105, 118)
  expect not is_land_at_cell(tab, 105, 130)
}

test "a tap that ends one mark and begins another lands where it was aimed, before the turn" {
  set_time_limit(120s)
  tab = open_built()
  begin_reeds(tab)
  resize(tab, upright)
  (x, y) = pixel_of(tab, 60, 90)
  tab.finger_down(pond, x, y)
  wait(600ms)
  expect not is_tall(tab)
  tab.finger_up()
  expect is_tall(tab) and has_reeds(tab, 117, 271) and has_reeds(tab, 65, 60)
}

test "another tab's change to the shelf doesn't turn the pond in the middle of a mark" {
  set_time_limit(120s)
  tab = open_built()
  begin_reeds(tab)
  resize(tab, upright)
  var changed = saved_design(tab)
  changed.shelf.push(changed.layout)
  store_design(tab, changed)
  wait(600ms)
  expect not is_tall(tab)
  tab.press("m")
  expect is_tall(tab) and has_reeds(tab, 117, 271)
}

test "the keys' ring turns with the pond, and then moves by the screen" {
  set_time_limit(120s)
  tab = open_built()
  begin_reeds(tab)
  tab.press("m")
  resize(tab, upright)
  tab.press("2")
  press(tab, "shift+left", 15)
  press(tab, "m", 2)
  expect has_stone(tab, 57.5, 291.5)
  stone = Mark.stone(Stone { center: point(291.5, 97.5), radius: 11 })
  expect saved_design(tab).layout.marks.last() == stone
}

test "a turned pond refuses a bobber by what's on the screen" {
  set_time_limit(120s)
  tab = open_built()
  resize(tab, upright)
  use(tab, "Bobber", [(105, 100)])
  expect tab.is_visible("A bobber needs water to float in.")
  use(tab, "Bobber", [(100, 50)])
  expect shows_lone_bobber(tab, 100, 50)
}

test "a turn neither cuts short nor prolongs the bobbers' run, and doesn't start them" {
  set_time_limit(5m)
  tab = open_pond(window: sideways)
  use(tab, "Bobber", [(240, 78)])
  wait(9800ms)
  resize(tab, upright)
  wait(14_400ms)
  expect is_bobbing(tab, 77, 240)
  wait(3400ms)
  expect not is_bobbing(tab, 77, 240)
  resize(tab, sideways)
  expect not is_bobbing(tab, 240, 78)
}

test "a run goes on through a turn that comes with the end of a mark, or with Undo" {
  set_time_limit(5m)
  tab = open_built()
  begin_reeds(tab)
  resize(tab, upright)
  tab.press("m")
  expect is_bobbing(tab, 77, 240)
  tab.resize(800, 390)
  tab.press("ctrl+z")
  expect is_bobbing(tab, 240, 78)
}

test "a turn doesn't hand the run to a bobber that another tab has put in place of this one's" {
  set_time_limit(120s)
  tab = open_built()
  var changed = saved_design(tab)
  changed.layout.marks = [:bobber(point(280, 78))]
  tab.hide()
  resize(tab, upright)
  store_design(tab, changed)
  tab.show()
  expect not is_bobbing(tab, 77, 280)
}
