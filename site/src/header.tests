import test_tabs { BrowserTab, css, open_blank_tab, wait }
import ./helpers { is_land, saved_design, store_design }
import ./rules/design { Design }
import ./rules/grid { Grid, point }
import ./rules/layout { Layout, Mark, Stone }

with test_tabs

const wide = Grid { columns: 337, rows: 225 }

// The menu tells these apart by how many marks they have.
fn with_stones(count: Int) -> Layout {
  Layout {
    grid: wide,
    marks: List.filled_by(count, i => {
      Mark.stone(Stone { center: point(60.0 + 7.0 * F64(i), 170), radius: 6 })
    }),
  }
}

fn open_with_shelf(shelf: [Layout]) -> BrowserTab {
  tab = open_blank_tab()
  tab.set_frame_rate(5)
  store_design(tab, Design { layout: Scene.oval.layout(wide), scene: :oval, shelf })
  tab.visit("/")
  wait(400ms)
  tab
}

test "with 30 kept ponds on a phone, the ready-made ones are in sight and any can be chosen" {
  set_time_limit(5m)
  tab = open_with_shelf(List.filled_by(30, i => with_stones(i + 2)))
  tab.resize(390, 800)
  for count in [31, 16, 2] {
    tab.click("Ponds")
    for scene in Scene.all {
      box = tab.bounding_box(css("[role=menuitem]", showing: scene.title))
      expect 0.0 <= box.y <= 800.0 - box.height and 0.0 <= box.x <= 390.0 - box.width
    }

    tab.click(css("[role=menuitem]", showing: "with {count} marks"))
    expect saved_design(tab).layout == with_stones(count)
  }
}

const picture = css(".own canvas")

// What the only picture shows at a place on the wide grid.
fn pictured_at(tab: BrowserTab, x: F64, y: F64) -> Str {
  color = tab.color_at(picture, x * 96.0 / 336.0, 32.0 + (y - 112.0) * 0.8 * 96.0 / 336.0)
  match color.r {
    0..=55 => "water"
    56..=130 => "turf"
    131..=205 => "sand"
    else => "stone"
  }
}

test "a pond's picture has its shore, banks, stones and shallows, less what was dug" {
  set_time_limit(120s)
  marks: List<Mark> = [
    :stroke(:bank, [point(100, 60), point(100, 180)]),
    :stroke(:shallows, [point(70, 80), point(160, 80), point(160, 180)]),
    :stone(Stone { center: point(220, 80), radius: 11 }),
    :stone(Stone { center: point(220, 140), radius: 20 }),
    :stroke(:dig, [point(60, 140), point(290, 140)]),
    :stroke(:shallows, [point(280, 140)]),
    :stroke(:bank, [point(70, 140)]),
  ]
  tab = open_with_shelf([Layout { grid: wide, marks }])
  tab.click("Ponds")
  upper = [5.0, 100.0, 160.0, 220.0, 280.0].map(x => pictured_at(tab, x, 80))
  expect upper == ["turf", "turf", "sand", "stone", "water"]
  dug = [70.0, 100.0, 160.0, 220.0, 280.0].map(x => pictured_at(tab, x, 140))
  expect dug == ["turf", "water", "water", "water", "sand"]
  expect pictured_at(tab, 220, 154) == "water"
}
