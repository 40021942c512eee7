import test_tabs { BrowserTab, css, open_blank_tab, wait }
import ./helpers { is_land, saved_design, store_design }
import ./rules/design { Design }
import ./rules/grid { Grid, point }
import ./rules/layout { Layout, Mark, Stone }

with test_tabs

const wide = Grid { columns: 337, rows: 225 }

// The menu tells these apart by how many marks they have.
fn with_stones(count: Int) -> Layout {
  Layout {
    grid: wide,
    marks: List.filled_by(count, i => {
      Mark.stone(Stone { center: point(60.0 + 7.0 * F64(i), 170), radius: 6 })
    }),
  }
}

fn open_with_shelf(shelf: [Layout]) -> BrowserTab {
  tab = open_blank_tab()
  tab.set_frame_rate(5)
  store_design(tab, Design { layout: Scene.oval.layout(wide), scene: :oval, shelf })
  tab.visit("/")
  wait(400ms)
  tab
}

test "with 30 kept ponds on a phone, the ready-made ones are in sight and any can be chosen" {
  set_time_limit(5m)
  tab = open_with_shelf(List.filled_by(30, i => with_stones(i + 2)))
  tab.resize(390, 800)
  for count in [31, 16, 2] {
    tab.click("Ponds")
    for scene in Scene.all {
      box = tab.bounding_box(css("[role=menuitem]", showing: scene.title))
      expect 0.0 <= box.y <= 800.0 - box.height and 0.0 <= box.x <= 390.0 - box.width
    }

    tab.click(css("[role=menuitem]", showing: "with {count} marks"))
    expect saved_design(tab).layout == with_stones(count)
  }
}
