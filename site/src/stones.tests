// A stone is drawn just where it stops the ripples. Places are cells as they lie on the screen.
import math { tau }
import random
import test_tabs { BrowserTab, TestColor, css, wait }
import ./helpers {
  open_page, pixel_of, resize, save_with_marks, sideways, upright, usual_window, water_color,
}
import ./rules/grid { Point, point }
import ./rules/grids { sideways_grid, upright_grid, usual_grid }
import ./rules/layout { Mark, Stone }

with test_tabs

fn stone(x: F64, y: F64, radius: F64 = 11.0) -> Mark {
  :stone(Stone { center: point(x, y), radius })
}

// How much the land hides at a place, from 0 to 255.
fn cover_at(tab: BrowserTab, place: Point) -> Int {
  (x, y) = pixel_of(tab, place.x, place.y)
  tab.color_at(css("#land"), x, y).a
}

// Whether ripples from a bobber reach the middle of the ring.
fn lets_ripples_in(tab: BrowserTab) -> Bool {
  before = inside_ring(tab)
  wait(3s)
  inside_ring(tab) != before
}

fn inside_ring(tab: BrowserTab) -> List<TestColor> {
  (x, y) = pixel_of(tab, 248, 101)
  List.filled_by(8, i => water_color(tab, x + 10.0 * F64(i), y))
}

fn open_ring(rows: [F64; 3]) -> BrowserTab {
  across = [230.0, 250.0, 270.0, 290.0].flat_map(x => [stone(x, rows[0]), stone(x, rows[2])])
  marks = across + [stone(230, rows[1]), stone(290, rows[1]), :bobber(point(190, 95))]
  open_page(saved: save_with_marks(marks))
}

test "a ring of stones that lets ripples in shows water in its gaps" {
  set_time_limit(120s)
  tab = open_ring([80, 104.5, 129])
  for x in [230.0, 290.0] {
    expect [92.25, 116.75].map(y => cover_at(tab, point(x, y))) == [0, 0]
  }

  expect lets_ripples_in(tab)
}

test "a ring of stones that touch shows no water between them, and keeps ripples out" {
  set_time_limit(120s)
  tab = open_ring([80, 101, 122])
  for x in [230.0, 290.0] {
    expect List.filled_by(42, i => cover_at(tab, point(x, 80.0 + F64(i)))).min() == 255
  }

  expect not lets_ripples_in(tab)
}

test "water shows between two of the largest stones" {
  tab = open_page(saved: save_with_marks([stone(230, 70, radius: 30), stone(230, 133, radius: 30)]))
  expect cover_at(tab, point(230, 101.5)) == 0
}

test "water shows between two stones before and after the pond turns" {
  set_time_limit(120s)
  saved = save_with_marks([stone(230, 78), stone(254.5, 78)], grid: sideways_grid)
  tab = open_page(saved: saved, window: sideways)
  expect cover_at(tab, point(242.25, 78)) == 0
  resize(tab, upright)
  covers = [230.0, 242.25, 254.5].map(y => cover_at(tab, point(77, y)))
  expect covers == [255, 0, 255]
}

test "a stone of any size covers its own ground, and no water, give or take half a cell" {
  set_time_limit(5m)
  (grid, window, is_turned) = each(
    (usual_grid, usual_window, false),
    (sideways_grid, upright, true),
    (upright_grid, sideways, true),
  )
  var chance = random.new(window.0)
  radii = [6.0, 30.0, 6.0 + 24.0 * chance.float(), 6.0 + 24.0 * chance.float()]
  centers = List.filled_by(4, i => {
    spot = point(70.0 + 66.0 * F64(i), 76) + point(chance.float(), chance.float())
    if grid.columns > grid.rows { spot } else { point(spot.y, spot.x) }
  })

  marks = List.filled_by(4, i => stone(centers[i].x, centers[i].y, radius: radii[i]))
  tab = open_page(saved: save_with_marks(marks, grid: grid), window: window)
  tab.resize(window.0, window.1, pixel_ratio: 2.0)
  tab.reload()

  // A pixel is up to 0.3 cells high, and is tinted by anything in it.
  for i, radius in radii {
    center = if is_turned { grid.turn(centers[i]) } else { centers[i] }
    for twelfth in 0..12 {
      angle = tau * (F64(twelfth) + chance.float()) / 12.0
      way = point(angle.cos(), angle.sin())
      expect cover_at(tab, center + way * (radius + 0.8)) == 0
      expect cover_at(tab, center + way * (radius - 0.8)) == 255
    }
  }
}
