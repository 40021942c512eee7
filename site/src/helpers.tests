import json { Json }
import test_tabs { BrowserTab, TestColor, css, open_blank_tab, wait }
import ./rules/design { Design }

pub const pond = css(".stage")

// The pond behaves the same at any frame rate, so a low one keeps the tests quick.
pub fn open_page() -> BrowserTab {
  tab = open_blank_tab()
  tab.set_frame_rate(5)
  tab.visit("/")
  wait(400ms)
  tab
}

// The empty pond, with the balloon falling toward its middle.
pub fn open_pond() -> BrowserTab {
  tab = open_page()
  visit_scene(tab, "Open water")
  tab
}

pub fn visit_scene(tab: BrowserTab, title: Str) {
  tab.click("Ponds")
  tab.click(css("[role=menuitem]", showing: title))
  wait(200ms)
}

pub fn tap(tab: BrowserTab, x: F64, y: F64) {
  tab.point_at(pond, x, y)
  tab.pointer_down()
  tab.pointer_up()
}

pub fn shows_balloon(tab: BrowserTab, x: F64, y: F64) -> Bool {
  color = tab.color_at(css("#air"), x, y)
  color.a == 255 and color.r > color.g + 40
}

pub fn drag(tab: BrowserTab, path: [(F64, F64)]) {
  for i, (x, y) in path {
    tab.point_at(pond, x, y)
    if i == 0 { tab.pointer_down() }
  }

  tab.pointer_up()
}

pub fn is_land(tab: BrowserTab, x: F64, y: F64) -> Bool {
  tab.color_at(css("#land"), x, y).a == 255
}

pub fn water_color(tab: BrowserTab, x: F64, y: F64) -> TestColor {
  box = tab.bounding_box(css("#water"))
  tab.color_at(css("#water"), x - box.x, y - box.y)
}

data Saved { design: Design }
Saved is Json

pub fn saved_design(tab: BrowserTab) -> Design {
  json.decode<Saved>(tab.stored(:local, "pond") else panic("nothing was saved")).design
}

pub fn store_design(tab: BrowserTab, design: Design, is_heard: Bool = true) {
  tab.store(:local, "pond", json.encode(Saved { design }), is_heard: is_heard)
}

// Whether any straw stands near a place.
pub fn shows_reeds(tab: BrowserTab, x: F64, y: F64) -> Bool {
  List
    .filled_by(40, i => tab.color_at(css("#land"), x - 20.0 + F64(i), y - 10.0 + F64(i / 2)))
    .any(color => color.a > 100 and color.r > 150 and color.r > color.b)
}

// The pixel of a cell, in the pond of 337 by 225 that the usual window gives.
pub fn pixel_of(column: F64, row: F64) -> (F64, F64) {
  (40.35 + 3.5693 * column, 96.37 + 2.8555 * row)
}

pub fn tap_cell(tab: BrowserTab, column: F64, row: F64) {
  (x, y) = pixel_of(column, row)
  tap(tab, x, y)
}

// The color that's three pixels above a cell, where a bobber's red meets its white.
fn bobber_color(tab: BrowserTab, column: F64, row: F64) -> TestColor {
  (x, y) = pixel_of(column, row)
  tab.color_at(css("#air"), x, y - 3.0)
}

pub fn shows_bobber(tab: BrowserTab, column: F64, row: F64) -> Bool {
  bobber_color(tab, column, row).a == 255
}

// Watches a bobber for most of a second.
pub fn is_bobbing(tab: BrowserTab, column: F64, row: F64) -> Bool {
  colors = List.filled_by(4, _ => {
    wait(200ms)
    bobber_color(tab, column, row)
  })

  expect colors.all(color => color.a == 255)
  colors.any(color => color != colors[0])
}
