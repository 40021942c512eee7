// What the page's tests share. An x and a y are pixels in the window. A column and a row are cells
// of the pond, as it lies on the screen.
import json { Json }
import test_tabs { BoundingBox, BrowserTab, TestColor, css, open_blank_tab, wait }
import ./drawing/camera { squash }
import ./rules/design { Design }
import ./rules/grid { Grid, point }
import ./rules/grids { sideways_grid, upright_grid, usual_grid }
import ./rules/layout { Layout, Mark, Stone }
import ./rules/scenes { Scene }

pub const pond = css(".stage")

pub type WindowSize = (Int, Int)

pub const usual_window: WindowSize = (1280, 800)
pub const sideways: WindowSize = (800, 390)
pub const upright: WindowSize = (390, 800)

// A browser's tabs share its storage and its window, which stay as they are unless they're given.
// The pond behaves the same at any frame rate, so a low one keeps the tests quick.
pub fn open_page(
  saved: Text? = none,
  window: WindowSize? = none,
  browser: Str = "tab",
  frame_rate: Int = 5,
  run_for: Duration = 400ms,
) -> BrowserTab {
  tab = open_blank_tab(browser: browser)
  tab.set_frame_rate(frame_rate)
  if window is some((width, height)) { tab.resize(width, height) }
  if saved is some(text) { tab.store(:local, "pond", text) }
  tab.visit("/")
  wait(run_for)
  tab
}

// The empty pond, with the balloon falling toward its middle.
pub fn open_pond(window: WindowSize? = none) -> BrowserTab {
  tab = open_page(window: window)
  visit_scene(tab, "Open water")
  tab
}

pub fn visit_scene(tab: BrowserTab, title: Str) {
  tab.click("Ponds")
  tab.click(css("[role=menuitem]", showing: title))
  wait(200ms)
}

// Waits until the page has suited the pond to the new size, and drawn it.
pub fn resize(tab: BrowserTab, window: WindowSize) {
  tab.resize(window.0, window.1)
  wait(600ms)
}

data Saved { design: Design }
Saved is Json

pub fn save_of(design: Design) -> Text { json.encode(Saved { design }) }

pub fn design_in(save: Str) -> Design { json.decode<Saved>(save).design }

// A pond of one's own is on show.
pub fn save_with_marks(marks: [Mark], grid: Grid = usual_grid) -> Text {
  save_of(Design { layout: Layout { grid, marks }, scene: none })
}

// Echo oval is on show.
pub fn save_with_shelf(shelf: [Layout]) -> Text {
  save_of(Design { layout: Scene.oval.layout(usual_grid), scene: :oval, shelf })
}

// This was saved before there was a shelf. Its stone is at (900, 500) in the usual window.
pub const one_stone = `{"design":{"layout":{"grid":{"columns":337,"rows":225},"marks":[{"stone":{"center":{"x":240,"y":141},"radius":11}}]}}}`

// The menu tells these apart by how many marks they have.
pub fn with_stones(count: Int) -> Layout {
  Layout {
    grid: usual_grid,
    marks: List.filled_by(count, i => {
      Mark.stone(Stone { center: point(60.0 + 7.0 * F64(i), 170), radius: 6 })
    }),
  }
}

// Saves as another tab would.
pub fn store_design(tab: BrowserTab, design: Design, is_heard: Bool = true) {
  tab.store(:local, "pond", save_of(design), is_heard: is_heard)
}

pub fn saved_design(tab: BrowserTab) -> Design {
  design_in(tab.stored(:local, "pond") else panic("nothing was saved"))
}

// How many stones each saved pond of one's own has, from the one on show.
pub fn saved_stones(tab: BrowserTab) -> List<Int> {
  saved_design(tab).ponds().map(layout => Int(layout.stones().size))
}

pub fn water_box(tab: BrowserTab) -> BoundingBox { tab.bounding_box(css("#water")) }

// The water's shape tells which of the tests' grids is on show.
pub fn pixel_of(tab: BrowserTab, column: F64, row: F64) -> (F64, F64) {
  box = water_box(tab)
  shown = [usual_grid, sideways_grid, upright_grid].first_where(it => {
    (box.width * F64(it.rows) / F64(it.columns) * squash - box.height).abs() < 0.1
  }) else panic("the pond has a grid that grids.tests doesn't")

  (box.x + box.width * column / F64(shown.columns), box.y + box.height * row / F64(shown.rows))
}

pub fn tap(tab: BrowserTab, x: F64, y: F64) { drag(tab, [(x, y)]) }

pub fn tap_cell(tab: BrowserTab, column: F64, row: F64) { drag_cells(tab, [(column, row)]) }

pub fn drag(tab: BrowserTab, path: [(F64, F64)]) {
  for i, (x, y) in path {
    tab.point_at(pond, x, y)
    if i == 0 { tab.pointer_down() }
  }

  tab.pointer_up()
}

pub fn drag_cells(tab: BrowserTab, path: [(F64, F64)]) {
  drag(tab, path.map(((column, row)) => pixel_of(tab, column, row)))
}

pub fn shows_balloon(tab: BrowserTab, x: F64, y: F64) -> Bool {
  color = tab.color_at(css("#air"), x, y)
  color.a == 255 and color.r > color.g + 40
}

pub fn is_land(tab: BrowserTab, x: F64, y: F64) -> Bool {
  tab.color_at(css("#land"), x, y).a == 255
}

pub fn is_land_at_cell(tab: BrowserTab, column: F64, row: F64) -> Bool {
  (x, y) = pixel_of(tab, column, row)
  is_land(tab, x, y)
}

pub fn water_color(tab: BrowserTab, x: F64, y: F64) -> TestColor {
  box = water_box(tab)
  tab.color_at(css("#water"), x - box.x, y - box.y)
}

// Whether any straw stands near a place.
pub fn shows_reeds(tab: BrowserTab, x: F64, y: F64) -> Bool {
  List
    .filled_by(40, i => tab.color_at(css("#land"), x - 20.0 + F64(i), y - 10.0 + F64(i / 2)))
    .any(color => color.a > 100 and color.r > 150 and color.r > color.b)
}

pub fn air_color(tab: BrowserTab, column: F64, row: F64) -> TestColor {
  (x, y) = pixel_of(tab, column, row)
  tab.color_at(css("#air"), x, y)
}

// A bobber's red meets its white a row above its own cell.
fn bobber_color(tab: BrowserTab, column: F64, row: F64) -> TestColor {
  air_color(tab, column, row - 1.0)
}

pub fn shows_bobber(tab: BrowserTab, column: F64, row: F64) -> Bool {
  bobber_color(tab, column, row).a == 255
}

// A bobber is there, and nothing at all is drawn just beside it.
pub fn shows_lone_bobber(tab: BrowserTab, column: F64, row: F64) -> Bool {
  shows_bobber(tab, column, row) and bobber_color(tab, column + 5.0, row).a == 0
}

// Watches a bobber for most of a second.
pub fn is_bobbing(tab: BrowserTab, column: F64, row: F64) -> Bool {
  colors = List.filled_by(4, _ => {
    wait(200ms)
    bobber_color(tab, column, row)
  })

  expect colors.all(color => color.a == 255)
  colors.any(color => color != colors[0])
}

// How many marks each of one's own ponds has, as the open menu lists them.
pub fn listed(tab: BrowserTab) -> List<Int> {
  tab.texts(css(".own small")).filter_map(text => text.split(' ').list()[5].to_int())
}
