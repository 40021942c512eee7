import ./grid { point }
import ./grids { usual_grid }
import ./layout { Stone }

fn stone(number: Int) -> Mark { :stone(Stone { center: point(F64(number), 60), radius: 6 }) }

fn pond_of(stones: [Int]) -> Layout { Layout { grid: usual_grid, marks: stones.map(stone) } }

fn marks_in(design: Design) -> List<Mark> { design.ponds().flat_map(pond => pond.marks) }

type Deed = build | undo | choose_pond | bring_back | remove

// The design that a tab ends with, and the changes that it notes. Its stones are its own.
fn after_deeds(start: Design, deeds: [Deed], first_stone: Int) -> (Design, List<Change>) {
  var design = start, history = List<Design>(), changes = List<Change>()
  for i, deed in deeds {
    before = copy design
    match deed {
      :build => {
        design.layout.marks.push(stone(first_stone + i))
        design.scene = none
      }
      :undo => design = history.pop() else continue
      :choose_pond => design.lay_out(:open, usual_grid)
      :bring_back | :remove if design.shelf.is_empty() => continue
      :bring_back => design.bring_back(0)
      :remove => design.remove(0)
    }

    if deed != :undo { history.push(before) }
    changes.append(changes_between(before.ponds(), design.ponds()))
  }

  (design, changes)
}

test "a save that's made again on another's keeps what both kept, and what either added" (
  deeds: [[Deed; 8]; 2],
) {
  set_time_limit(120s)
  start = Design { layout: pond_of([1, 2]), scene: none, shelf: [pond_of([3]), pond_of([4, 5])] }
  (theirs, changes) = after_deeds(start, deeds[0], 100)
  ours = after_deeds(start, deeds[1], 200).0
  var both = copy ours
  for change in changes { json.decode<Change>(json.encode(change)).replay(edit both) }

  (found, sides) = (marks_in(both), [marks_in(ours), marks_in(theirs)])
  for mark in sides.flatten() {
    is_new = not marks_in(start).has(mark)
    if is_new or sides.all(side => side.has(mark)) { expect found.has(mark) }
  }

  // A pond that one tab removes while the other builds in it is kept, and Undo can make that two.
  if deeds.any(it => it.has(:remove)) { return }
  expect found.all(mark => sides.flatten().has(mark) and found.count(it => it == mark) == 1)
}

test "a pond that both tabs removed doesn't take with it another that began the same way" {
  var design = Design { layout: pond_of([]), scene: :open, shelf: [pond_of([1])] }
  for change in changes_between([pond_of([1, 2])], []) { change.replay(edit design) }
  expect design.ponds() == [pond_of([1])]
}

test "a change to a large pond holds only the new mark" {
  stones = List.filled_by(500, i => i)
  [change] = changes_between([pond_of(stones)], [pond_of(stones + [500])]) else panic("it's one")
  expect change.kept == 500 and change.added == [stone(500)]
}
