import ../rules/grid { Grid, point }
import ../rules/layout { Layout, Mark, Stone }

const square = Grid { columns: 90, rows: 90 }
const hovering = Balloon { place: point(32, 20), height: 8 }

// The picture some steps after a splash, or of still water if its strength is 0.
fn picture(marks: [Mark], strength: water.Strength, steps: Int = 120) -> List<u8> {
  terrain = Terrain(Layout { grid: square, marks })
  var surface = Water(square, terrain.depths()), painter = Painter(terrain)
  surface.splash(square.cell_at(point(32, 30)), strength)
  for _ in 0..steps { surface.step() }

  painter.paint(surface, hovering)
}

fn pixel_at(bytes: [u8], x: Int, y: Int) -> [u8] { bytes[4 * (y * 180 + x)..][..3] }

// The rows at which the column below the balloon turns red, or stops being red.
fn red_edges(bytes: [u8]) -> List<Int> {
  is_red =
    List.filled_by(180, y => Int(pixel_at(bytes, 64, y)[0]) > Int(pixel_at(bytes, 64, y)[1]) + 15)
  List.filled_by(179, y => y + 1).filter(y => is_red[y] != is_red[y - 1])
}

test "still water mirrors the balloon whole, as far below as it is above" {
  [top, bottom] = red_edges(picture([], 0)) else panic("the reflection isn't in one piece")

  // Its middle is 8 + 17.25 cells up, so the mirror has it at pixel 2 × (20 + 25.25).
  expect ((top + bottom) / 2 - 90).abs() <= 2 and 72 <= bottom - top <= 80
}

test "ripples break the reflection into pieces" { expect red_edges(picture([], 800)).size >= 4 }

test "not even light from the ripples crosses a bank" {
  marks = [Mark.stroke(:bank, [point(55, 0), point(55, 89)])]
  (still, rough) = (picture(marks, 0), picture(marks, 1000))
  expect pixel_at(still, 98, 90) != pixel_at(rough, 98, 90)
  for y in 0..180 {
    for x in 119..180 { expect pixel_at(still, x, y) == pixel_at(rough, x, y) }
  }
}

test "no light from the ripples gets between stones that touch" {
  marks = List.filled_by(9, i => {
    Mark.stone(Stone { center: point(42, 1.5 + 11.4 * F64(i)), radius: 6 })
  })

  (still, rough) = (picture(marks, 0, steps: 0), picture(marks, 700, steps: each(40, 50, 60, 70)))
  expect pixel_at(still, 70, 60) != pixel_at(rough, 70, 60)
  for y in 0..180 {
    for x in 86..180 { expect pixel_at(still, x, y) == pixel_at(rough, x, y) }
  }
}

type Degrees = Int where 0 <= it < 360
type Girth = Int where 6 <= it <= 11

test "behind any wall, the water looks just as it does in a still pond" (
  turn: Degrees,
  girth: Girth,
  is_bank: Bool,
) {
  set_time_limit(120s)
  (small, middle) = (Grid { columns: 48, rows: 48 }, point(24, 24))
  way = point((F64(turn) / 57.3).cos(), (F64(turn) / 57.3).sin())
  places = [-5.0, -3.0, -1.0, 1.0, 3.0, 5.0].map(along => {
    layout.Place(middle + point(0, along * (F64(girth) - 0.3)).rotate(way))
  })

  stones = places.map(center => Mark.stone(Stone { center, radius: F64(girth) }))
  marks: List<Mark> = if is_bank { [:stroke(:bank, places)] } else { stones }
  terrain = Terrain(Layout { grid: small, marks })
  var surface = Water(small, terrain.depths()), painter = Painter(terrain)
  still = painter.paint(surface, hovering)
  surface.splash(small.cell_at(middle - way * 7.0), 800)
  for _ in 0..3 {
    for _ in 0..20 { surface.step() }

    rough = painter.paint(surface, hovering)
    expect rough != still
    for cell, depth in surface.depths {
      if depth == 0 or (small.place_of(cell) - middle).dot(way) < 0.0 { continue }
      byte = 4 * detail * (cell / 48 * 48 * detail + cell % 48)
      expect surface.heights[cell] == 0 and rough[byte..][..3] == still[byte..][..3]
    }
  }
}

test "a pond that was changed looks the same as one that was built that way" {
  marks = [
    Mark.stroke(:shallows, [point(45, 60)]),
    Mark.stroke(:bank, [point(0, 40), point(30, 40)]),
  ]
  terrains = [Terrain(Layout { grid: square }), Terrain(Layout { grid: square, marks })]
  (from, to) = each((0, 1), (1, 0))
  var changed = Painter(terrains[from]), fresh = Painter(terrains[to])
  changed.reshape(terrains[to])
  surface = Water(square, terrains[to].depths())
  expect changed.paint(surface, hovering) == fresh.paint(surface, hovering)
}
