import ./grid { Side, point }
import ./layout { Brush, Place, Stone }
import ./terrain { Terrain }

// These are told apart by their widths.
fn ponds(widths: [Side]) -> List<Layout> {
  widths.map(columns => Layout { grid: Grid { columns, rows: 8 } })
}

test "a tab that catches up keeps what either tab added, and not what either removed" {
  var design = Design { layout: ponds([15])[0], scene: none, shelf: ponds([14, 11, 12]) }
  design.catch_up(ponds([11, 12, 13]), ponds([16, 15, 12, 13]))
  expect design.ponds() == ponds([15, 16, 14, 12])
}

const area = Grid { columns: 120, rows: 120 }

fn pond_of(marks: List<Mark>) -> Layout { Layout { grid: area, marks } }

fn stone(x: F64) -> Mark { :stone(Stone { center: point(x, 60), radius: 6 }) }

// The ponds of a tab that has changed `base` to `ours`, once it has heard of the other's change.
fn both_changed(base: List<Mark>, ours: List<Mark>, theirs: List<Mark>) -> List<List<Mark>> {
  var design = Design { layout: pond_of(ours), scene: none }
  var shelved = Design { layout: pond_of([]), scene: :open, shelf: [pond_of(ours)] }
  design.take_in([pond_of(base)], [pond_of(theirs)])
  shelved.take_in([pond_of(base)], [pond_of(theirs)])
  expect shelved.ponds() == design.ponds().reversed()
  design.ponds().map(pond => pond.marks)
}

test "one pond gets both tabs' marks, less any that was undone" {
  (a, b, c) = (stone(30), stone(50), stone(70))
  expect both_changed([a], [a, b], [a, c]) == [[a, b, c]]
  expect both_changed([a], [a], [a, c]) == [[a, c]]
  expect both_changed([a, b], [a, b, c], [a]) == [[a, c]]
  dig = Mark.stroke(:dig, [point(30, 60)])
  expect both_changed([a, dig], [a, dig, c], [a, dig, a]) == [[a, dig, c, a]]
  expect both_changed([a, dig, a], [a, dig, a, c], [a, dig]) == [[a, dig, c]]
}

test "both ponds are kept if a dig would take the other tab's stone, or a bobber is a thirteenth" {
  (a, b, dig) = (stone(30), stone(70), Mark.stroke(:dig, [point(70, 60)]))
  expect both_changed([a], [a, b], [a, dig]) == [[a, b], [a, dig]]
  expect both_changed([a], [a, dig], [a, b]) == [[a, dig, b]]
  bobbers = List.filled_by(13, i => Mark.bobber(point(30.0 + 5.0 * F64(i), 60)))
  expect both_changed(bobbers[..10], bobbers[..11], bobbers[..10] + bobbers[12..]).size == 1
  expect both_changed(bobbers[..11], bobbers[..12], bobbers[..11] + bobbers[12..]).size == 2
}

type Along = Int where 40 <= it <= 80
type Sketch = stone(Along, Along) | bobber(Along, Along) | stroke(Brush, [(Along, Along); 2])

fn place_at(x: Along, y: Along) -> Place { point(F64(x), F64(y)) }

fn Sketch.mark(self) -> Mark {
  match self {
    :stone(x, y) => :stone(Stone { center: place_at(x, y), radius: 11 })
    :bobber(x, y) => :bobber(place_at(x, y))
    :stroke(brush, path) => :stroke(brush, path.map(((x, y)) => place_at(x, y)))
  }
}

test "whatever two tabs add at once, what each built still stands in a pond" (
  ours: Sketch,
  theirs: Sketch,
) {
  set_time_limit(120s)
  base: List<Mark> = [:stroke(:dig, [point(0, 0)])]
  grounds = both_changed(base, base + [ours.mark()], base + [theirs.mark()])
    .map(marks => Terrain(pond_of(marks)))
  for mark in [ours.mark(), theirs.mark()] {
    alone = Terrain(pond_of([mark]))
    expect grounds.any(ground => {
      alone.stones.all(it => ground.stones.has(it))
        and alone.bobbers.all(it => ground.bobbers.has(it))
        and (mark is not :stroke(:bank, _) or has_turf_of(ground, alone))
    })
  }
}

fn has_turf_of(ground: Terrain, other: Terrain) -> Bool {
  for cell, shore in other.shore {
    if shore < 0.0 and ground.shore[cell] > 0.0 { return false }
  }

  true
}
