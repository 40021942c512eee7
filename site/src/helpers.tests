import test_tabs { BrowserTab, css, open_blank_tab, wait }

pub const pond = css(".stage")

// The pond behaves the same at any frame rate, so a low one keeps the tests quick.
pub fn open_pond() -> BrowserTab {
  tab = open_blank_tab()
  tab.set_frame_rate(5)
  tab.visit("/")
  tab
}

pub fn tap(tab: BrowserTab, x: F64, y: F64) {
  tab.point_at(pond, x, y)
  tab.pointer_down()
  tab.pointer_up()
}

pub fn shows_balloon(tab: BrowserTab, x: F64, y: F64) -> Bool {
  color = tab.color_at(css("#air"), x, y)
  color.a == 255 and color.r > color.g + 40
}
