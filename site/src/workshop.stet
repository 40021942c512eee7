// What a person does to their ponds: choosing, removing, making marks, Undo and Redo. Each changes
// what's built, shows that and saves it.
import ./built
import ./display
import ./draft
import ./drawing/camera { grid_for }
import ./ground
import ./rules/design { Design }
import ./rules/layout { Layout, Mark }
import ./rules/scenes { Scene }
import ./tabs
import ./viewport

// This goes up only when a bobber is set here, and not when Undo or another tab brings one.
pub var bobbers_set = 0

pub fn lay_out(choice: Scene) {
  grid = grid_for(viewport.size)
  choose_pond(it => it.lay_out(choice, grid))
}

pub fn bring_back(position: Size) { choose_pond(it => it.bring_back(position)) }

fn choose_pond(choose: fn(edit Design)) {
  _ = build_draft()
  built.change(choose)
  ground.remake()
  display.face_window()
  tabs.save()
}

pub fn remove(position: Size) {
  _ = build_draft()
  built.change(it => it.remove(position))
  display.face_window()
  tabs.save()
}

// Any mark that this ends leaves the pond unturned, since the new one was aimed at it as it lies.
pub fn begin_mark(take mark: Mark, pointer: Int?) {
  if build_draft() { tabs.save() }
  draft.begin(mark, pointer)
}

pub fn end_mark() {
  if build_draft() { tabs.save() }
  display.face_window()
}

// Adds the mark that's being made to what's built, and returns whether there was one. This doesn't
// save, since that can move the ponds along the shelf before the caller has picked one.
fn build_draft() -> Bool {
  mark = draft.finish() else return false
  if mark is :bobber(_) { @bobbers_set += 1 }
  built.add(mark)
  true
}

// A resize or another tab's save may have been waiting for the mark.
pub fn drop_mark() {
  if not draft.is_begun { return }
  draft.discard()
  display.fit_window()
  tabs.follow_others()
}

// In the middle of a mark, this takes back only that mark.
pub fn step_back() {
  if draft.is_begun { drop_mark() } else { finish_step(built.step_back() else return) }
}

pub fn step_forward() {
  if not draft.is_begun { finish_step(built.step_forward() else return) }
}

fn finish_step(shown: Layout) {
  display.follow_layout(shown)
  display.face_window()
  tabs.save()
}
