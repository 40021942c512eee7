// What has been built, what's being built now, and the way back.
import storage
import ./built
import ./drawing/camera { grid_for }
import ./ground
import ./rules/joins { joined }
import ./rules/layout { Layout, Mark, Place, Stone, largest_stone, smallest_stone }
import ./rules/scenes { Scene }
import ./rules/terrain { Terrain }
import ./saves
import ./viewport

// A stroke's points are at least this far apart.
const shortest_piece = 1.5

live other_tabs = storage.watch(saves.key, on.outside_change: follow_other_tab())

// The mark that's being made. It's already in the terrain, but not yet in the layout.
var draft: Mark? = none

// Whether a pointer is making that mark, and so will soon end it.
var is_held = false

// While a bank is being drawn, this is the terrain without it.
var terrain_before_bank: Terrain? = none

// This goes up only when a bobber is set here, and not when Undo or another tab brings one.
pub var bobbers_set = 0

pub live is_unsaved = saves.has_failed
pub live is_drafting = @draft is not none

// The pond doesn't turn under a mark that's being made.
fn face_window() {
  // A turn isn't a change.
  claim identical(built.design, old built.design)
    and identical(ground.as_built, old ground.as_built)
  claim identical(built.history, old built.history) and save never called

  if @draft is none { ground.turn_to_suit_window() }
}

// A tab doesn't follow the others while it's frozen or its own save has been refused, so it looks
// for what it has missed before it saves over that. That can move the ponds along the shelf.
fn save() {
  before = saves.ponds()
  if saves.look_again() {
    after = saves.ponds()
    update_ground(built.amend(it => it.take_in(before, after)))
  }

  saves.write(built.design)
}

// Every tab has the same ground, or one would save over what was built in another. So would Undo.
// A pointer's mark isn't dropped for this, since its save will catch up.
fn follow_other_tab() {
  if (@is_drafting and @is_held) or @is_unsaved or not saves.look_again() { return }
  update_ground(built.adopt(saves.design else return))
  face_window()
  if saves.has_missed_notes { save() }
}

pub fn lay_out(choice: Scene) {
  keep_draft()
  grid = grid_for(viewport.size)
  built.change(it => it.lay_out(choice, grid))
  rebuild()
  save()
}

pub fn bring_back(position: Size) {
  keep_draft()
  built.change(it => it.bring_back(position))
  rebuild()
  save()
}

pub fn remove(position: Size) {
  keep_draft()
  built.change(it => it.remove(position))
  face_window()
  save()
}

task follow_window {
  restart on viewport.size

  await sleep(300ms)
  if @draft is none { fit_window() }
}

fn fit_window() {
  update_ground(built.fit_window())
  face_window()
}

// The ground is still that of `shown`. In a large pond, adding to it is far quicker than making it
// again.
fn update_ground(shown: Layout) {
  if built.design.layout == shown { return }
  if @draft.take() is none
      and built.design.layout.grid == shown.grid
      and built.design.layout.marks.strip_prefix(shown.marks) is some(more) {
    ground.change(it => it.add_finished(more))
  } else {
    ground.remake()
  }
}

// Any mark that this ends leaves the pond unturned, since the new one was aimed at it as it lies.
pub fn begin(take mark: Mark, is_held: Bool) {
  save_draft()
  @is_held = is_held
  if mark is :stroke(:bank, _) { @terrain_before_bank = ground.as_built }
  ground.change(it => it.add(mark))
  @draft = mark
}

// Grows a stone out to this place, or draws a stroke on to it.
pub fn extend(place: Place) {
  match @draft else return {
    :stone(stone) => {
      reach = (place - stone.center).length()
      if reach < smallest_stone { return }
      grown = Stone { ..stone, radius: min(reach, largest_stone) }
      ground.change(it => it.stones[it.stones.size - 1] = grown)
      @draft = :stone(grown)
    }
    :stroke(brush, path) => {
      last = path.last() else place
      if (place - last).length() < shortest_piece { return }
      ground.change(it => it.brush(brush, last, place))
      @draft = :stroke(brush, path + [place])
    }
    :bobber(_) => return
  }
}

pub fn finish() {
  save_draft()
  face_window()
}

fn save_draft() {
  if @draft is none { return }
  keep_draft()
  save()
}

fn keep_draft() {
  join_ends()
  mark = @draft.take() else return
  if mark is :bobber(_) { @bobbers_set += 1 }
  if ground.bobbers.size < ground.as_built.bobbers.size { ground.change(it => it.finish_mark()) }
  built.add(mark)
}

fn join_ends() {
  some(:stroke(:bank, drawn)) = @draft else return
  path = joined(drawn, @terrain_before_bank.take() else panic("it's kept as a bank begins"))
  if path == drawn { return }
  ground.change(it => it.add(:stroke(:bank, path)))
  @draft = :stroke(:bank, path)
}

pub fn cancel() {
  if @draft is none { return }
  rebuild()
  fit_window()  // The window may have changed shape during the mark.
  follow_other_tab()
}

// In the middle of a mark, this takes back only that mark.
pub fn step_back() {
  if @draft is not none { cancel() } else { finish_step(built.step_back() else return) }
}

pub fn step_forward() {
  if @draft is none { finish_step(built.step_forward() else return) }
}

fn finish_step(shown: Layout) {
  update_ground(shown)
  face_window()
  save()
}

fn rebuild() {
  @draft = none
  ground.remake()
  face_window()
}
