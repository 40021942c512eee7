// What has been built, what's being built now, and the way back.
import extra/undo
import ./drawing/camera { grid_for }
import ./rules/layout { Layout, Mark, Place, Stone, largest_stone, smallest_stone }
import ./rules/terrain { Terrain }
import ./viewport

// A stroke's points are at least this far apart.
const shortest_piece = 1.5

var built = Layout { grid: grid_for(viewport.size) }
var history = undo.History<Layout>.new(max_steps: 100)

// The mark that's under the pointer. It's already in the ground, but not yet in the layout.
var draft: Mark? = none

pub var ground = Terrain(@built)

// This goes up whenever the ground changes, which is quicker to notice than comparing it.
pub var revision = 0

pub live can_undo = @history.can_undo()
pub live can_redo = @history.can_redo()

pub fn begin(take mark: Mark) {
  cancel()
  @ground.add(mark)
  @draft = mark
  @revision += 1
}

// Grows a stone out to this place, or draws a stroke on to it.
pub fn extend(place: Place) {
  match @draft else return {
    :stone(stone) => {
      reach = (place - stone.center).length()
      if reach < smallest_stone { return }
      grown = Stone { ..stone, radius: min(reach, largest_stone) }
      @ground.stones[@ground.stones.size - 1] = grown
      @draft = :stone(grown)
    }
    :stroke(brush, path) => {
      last = path.last() else place
      if (place - last).length() < shortest_piece { return }
      @ground.brush(brush, last, place)
      @draft = :stroke(brush, path + [place])
    }
  }

  @revision += 1
}

pub fn finish() {
  mark = @draft.take() else return
  @history.record(@built)
  @built.marks.push(mark)
}

pub fn cancel() {
  if @draft is not none { rebuild() }
}

// In the middle of a mark, this takes back only that mark.
pub fn step_back() {
  if @draft is not none or @history.undo(edit @built) { rebuild() }
}

pub fn step_forward() {
  if @history.redo(edit @built) { rebuild() }
}

fn rebuild() {
  @draft = none
  @ground = Terrain(@built)
  @revision += 1
}
