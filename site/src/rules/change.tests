import ./grid { Side, point }
import ./layout { Brush, Place, Stone }
import ./terrain { Terrain }

// These are told apart by their widths.
fn ponds(widths: [Side]) -> List<Layout> {
  widths.map(columns => Layout { grid: Grid { columns, rows: 8 } })
}

test "a tab that catches up keeps what either tab added, and not what either removed" {
  var design = Design { layout: ponds([15])[0], scene: none, shelf: ponds([14, 11, 12]) }
  shelve_theirs(edit design, ponds([11, 12, 13]), ponds([16, 15, 12, 13]))
  expect design.ponds() == ponds([15, 16, 14, 12])
}

const area = Grid { columns: 120, rows: 120 }

fn pond_of(marks: List<Mark>) -> Layout { Layout { grid: area, marks } }

fn stone(x: F64) -> Mark { :stone(Stone { center: point(x, 60), radius: 6 }) }

// The ponds of a tab that has changed `base` to `ours`, once it has heard of the other's change.
fn both_changed(base: List<Mark>, ours: List<Mark>, theirs: List<Mark>) -> List<List<Mark>> {
  var design = Design { layout: pond_of(ours), scene: none }
  var shelved = Design { layout: pond_of([]), scene: :open, shelf: [pond_of(ours)] }
  take_in(edit design, [pond_of(base)], [pond_of(theirs)])
  take_in(edit shelved, [pond_of(base)], [pond_of(theirs)])
  expect shelved.ponds() == design.ponds().reversed()
  design.ponds().map(pond => pond.marks)
}

test "one pond gets both tabs' marks, less any that was undone" {
  (a, b, c) = (stone(30), stone(50), stone(70))
  expect both_changed([a], [a, b], [a, c]) == [[a, b, c]]
  expect both_changed([a], [a], [a, c]) == [[a, c]]
  expect both_changed([a, b], [a, b, c], [a]) == [[a, c]]
  dig = Mark.stroke(:dig, [point(30, 60)])
  expect both_changed([a, dig], [a, dig, c], [a, dig, a]) == [[a, dig, c, a]]
  expect both_changed([a, dig, a], [a, dig, a, c], [a, dig]) == [[a, dig, c]]
}

test "both ponds are kept if a dig would take the other tab's stone, or a bobber is a thirteenth" {
  (a, b, dig) = (stone(30), stone(70), Mark.stroke(:dig, [point(70, 60)]))
  expect both_changed([a], [a, b], [a, dig]) == [[a, b], [a, dig]]
  expect both_changed([a], [a, dig], [a, b]) == [[a, dig, b]]
  bobbers = List.filled_by(13, i => Mark.bobber(point(30.0 + 5.0 * F64(i), 60)))
  expect both_changed(bobbers[..10], bobbers[..11], bobbers[..10] + bobbers[12..]).size == 1
  expect both_changed(bobbers[..11], bobbers[..12], bobbers[..11] + bobbers[12..]).size == 2
}

type Along = Int where 40 <= it <= 80
type Sketch = stone(Along, Along) | bobber(Along, Along) | stroke(Brush, [(Along, Along); 2])

fn place_at(x: Along, y: Along) -> Place { point(F64(x), F64(y)) }

fn Sketch.mark(self) -> Mark {
  match self {
    :stone(x, y) => :stone(Stone { center: place_at(x, y), radius: 11 })
    :bobber(x, y) => :bobber(place_at(x, y))
    :stroke(brush, path) => :stroke(brush, path.map(((x, y)) => place_at(x, y)))
  }
}

test "whatever two tabs add at once, what each built still stands in a pond" (
  ours: Sketch,
  theirs: Sketch,
) {
  set_time_limit(120s)
  base: List<Mark> = [:stroke(:dig, [point(0, 0)])]
  grounds = both_changed(base, base + [ours.mark()], base + [theirs.mark()])
    .map(marks => Terrain(pond_of(marks)))
  for mark in [ours.mark(), theirs.mark()] {
    alone = Terrain(pond_of([mark]))
    expect grounds.any(ground => {
      alone.stones.all(it => ground.stones.has(it))
        and alone.bobbers.all(it => ground.bobbers.has(it))
        and (mark is not :stroke(:bank, _) or has_turf_of(ground, alone))
    })
  }
}

fn has_turf_of(ground: Terrain, other: Terrain) -> Bool {
  for cell, shore in other.shore {
    if shore < 0.0 and ground.shore[cell] > 0.0 { return false }
  }

  true
}

fn with_stones(columns: [Int]) -> Layout { pond_of(columns.map(x => stone(F64(x)))) }

fn marks_in(design: Design) -> List<Mark> { design.ponds().flat_map(pond => pond.marks) }

type Deed = build | undo | choose_pond | bring_back | remove

// The design that a tab ends with, and the changes that it notes. Its stones are its own.
fn after_deeds(start: Design, deeds: [Deed], first_stone: Int) -> (Design, List<Change>) {
  var design = start, history = List<Design>(), changes = List<Change>()
  for i, deed in deeds {
    before = copy design
    match deed {
      :build => {
        design.layout.marks.push(stone(F64(first_stone + i)))
        design.scene = none
      }
      :undo => design = history.pop() else continue
      :choose_pond => design.lay_out(:open, area)
      :bring_back | :remove if design.shelf.is_empty() => continue
      :bring_back => design.bring_back(0)
      :remove => design.remove(0)
    }

    if deed != :undo { history.push(before) }
    changes.append(changes_between(before.ponds(), design.ponds()))
  }

  (design, changes)
}

test "a save that's made again on another's keeps what both kept, and what either added" (
  deeds: [[Deed; 8]; 2],
) {
  set_time_limit(120s)
  start = Design {
    layout: with_stones([1, 2]),
    scene: none,
    shelf: [with_stones([3]), with_stones([4, 5])],
  }

  (theirs, changes) = after_deeds(start, deeds[0], 100)
  ours = after_deeds(start, deeds[1], 200).0
  var both = copy ours
  for change in changes { json.decode<Change>(json.encode(change)).replay(edit both) }

  (found, sides) = (marks_in(both), [marks_in(ours), marks_in(theirs)])
  for mark in sides.flatten() {
    is_new = not marks_in(start).has(mark)
    if is_new or sides.all(side => side.has(mark)) { expect found.has(mark) }
  }

  // A pond that one tab removes while the other builds in it is kept, and Undo can make that two.
  if deeds.any(it => it.has(:remove)) { return }
  expect found.all(mark => sides.flatten().has(mark) and found.count(it => it == mark) == 1)
}

test "a pond that both tabs removed doesn't take with it another that began the same way" {
  var design = Design { layout: with_stones([]), scene: :open, shelf: [with_stones([1])] }
  for change in changes_between([with_stones([1, 2])], []) { change.replay(edit design) }
  expect design.ponds() == [with_stones([1])]
}

test "a change to a large pond holds only the new mark" {
  stones = List.filled_by(500, i => i)
  [change] =
    changes_between([with_stones(stones)], [with_stones(stones + [500])]) else panic("it's one")
  expect change.kept == 500 and change.added == [stone(500)]
}
