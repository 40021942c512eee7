// What has been built, what's being built now, and the way back.
import storage
import ./built
import ./draft
import ./drawing/camera { grid_for }
import ./ground
import ./rules/design { Design }
import ./rules/layout { Layout, Mark }
import ./rules/scenes { Scene }
import ./saves
import ./viewport

live other_tabs = storage.watch(saves.key, on.outside_change: follow_other_tab())

// This goes up only when a bobber is set here, and not when Undo or another tab brings one.
pub var bobbers_set = 0

pub live is_unsaved = saves.has_failed

// The pond doesn't turn under a mark that's being made.
fn face_window() {
  // A turn isn't a change.
  claim identical(built.design, old built.design)
    and identical(ground.as_built, old ground.as_built)
  claim identical(built.history, old built.history) and save never called

  if not draft.is_begun { ground.turn_to_suit_window() }
}

// A tab doesn't follow the others while it's frozen or its own save has been refused, so it looks
// for what it has missed before it saves over that. That can move the ponds along the shelf.
fn save() {
  before = saves.ponds()
  if saves.look_again() {
    after = saves.ponds()
    update_ground(built.amend(it => it.take_in(before, after)))
  }

  saves.write(built.design)
}

// Every tab has the same ground, or one would save over what was built in another. So would Undo.
// A pointer's mark isn't dropped for this, since its save will catch up.
fn follow_other_tab() {
  if draft.is_held or @is_unsaved or not saves.look_again() { return }
  update_ground(built.adopt(saves.design else return))
  face_window()
  if saves.has_missed_notes { save() }
}

task follow_window {
  restart on viewport.size

  await sleep(300ms)
  if not draft.is_begun { fit_window() }
}

fn fit_window() {
  update_ground(built.fit_window())
  face_window()
}

// The ground is still that of `shown`. In a large pond, adding to it is far quicker than making it
// again.
fn update_ground(shown: Layout) {
  if built.design.layout == shown { return }
  if draft.is_begun {
    draft.discard()
  } else if built.design.layout.grid == shown.grid
      and built.design.layout.marks.strip_prefix(shown.marks) is some(more) {
    ground.change(it => it.add_finished(more))
  } else {
    ground.remake()
  }
}

pub fn lay_out(choice: Scene) {
  grid = grid_for(viewport.size)
  choose_pond(it => it.lay_out(choice, grid))
}

pub fn bring_back(position: Size) { choose_pond(it => it.bring_back(position)) }

fn choose_pond(choose: fn(edit Design)) {
  _ = build_draft()
  built.change(choose)
  ground.remake()
  face_window()
  save()
}

pub fn remove(position: Size) {
  _ = build_draft()
  built.change(it => it.remove(position))
  face_window()
  save()
}

// Any mark that this ends leaves the pond unturned, since the new one was aimed at it as it lies.
pub fn begin_mark(take mark: Mark, pointer: Int?) {
  if build_draft() { save() }
  draft.begin(mark, pointer)
}

pub fn end_mark() {
  if build_draft() { save() }
  face_window()
}

// Adds the mark that's being made to what's built, and returns whether there was one. This doesn't
// save, since that can move the ponds along the shelf before the caller has picked one.
fn build_draft() -> Bool {
  mark = draft.finish() else return false
  if mark is :bobber(_) { @bobbers_set += 1 }
  built.add(mark)
  true
}

// A resize or another tab's save may have been waiting for the mark.
pub fn drop_mark() {
  if not draft.is_begun { return }
  draft.discard()
  fit_window()
  follow_other_tab()
}

// In the middle of a mark, this takes back only that mark.
pub fn step_back() {
  if draft.is_begun { drop_mark() } else { finish_step(built.step_back() else return) }
}

pub fn step_forward() {
  if not draft.is_begun { finish_step(built.step_forward() else return) }
}

fn finish_step(shown: Layout) {
  update_ground(shown)
  face_window()
  save()
}
