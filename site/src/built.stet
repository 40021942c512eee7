// What has been built, and the way back through it. Nothing here draws or saves.
import extra/undo
import ./drawing/camera { grid_for }
import ./rules/design { Design }
import ./rules/layout { Layout, Mark }
import ./saves
import ./viewport

pub var design = reopened(saves.design)
pub var history = undo.History<Design>.new(max_steps: 100)

pub live scene = @design.scene
pub live shelf = @design.shelf
pub live can_undo = @history.can_undo()
pub live can_redo = @history.can_redo()

fn reopened(kept: Design?) -> Design {
  grid = grid_for(viewport.size)
  var opened = kept else Design { layout: Layout { grid }, scene: :garden }
  opened.fit(grid)
  opened
}

// Each of these two is one step for Undo.
pub fn change(make: fn(edit Design)) { @history.change(edit @design, make) }

pub fn add(take mark: Mark) {
  @history.record(@design)
  @design.layout.marks.push(mark)
  @design.scene = none
}

// The rest return the layout that was on show before, so that the ground needn't be made again if
// little has changed. These two return none if there's no step to take.
pub fn step_back() -> Layout? {
  var earlier = @design
  if @history.undo(edit earlier) { put_on_show(earlier) } else { none }
}

pub fn step_forward() -> Layout? {
  var later = @design
  if @history.redo(edit later) { put_on_show(later) } else { none }
}

pub fn fit_window() -> Layout { put_on_show(@design) }

// Takes another tab's design in place of this one. Undo is cleared, since it would save over that.
pub fn adopt(take theirs: Design) -> Layout {
  @history.clear()
  put_on_show(theirs)
}

// Makes a change that Undo mustn't take back. Only the latest step can still be undone afterward.
pub fn amend(make: fn(edit Design)) -> Layout {
  var earlier = @design
  has_step = @history.undo(edit earlier)
  make(edit earlier)
  @history.clear()
  if has_step { @history.record(earlier) }

  shown = copy @design.layout
  make(edit @design)
  shown
}

// A ready-made pond is laid out for the window. That starts its ripples afresh, so one that's
// already on show stays as it is until the window's shape has changed by much.
fn put_on_show(take next: Design) -> Layout {
  (shown, suited) = (@design.layout.grid, grid_for(viewport.size))
  can_stay = next.scene == @design.scene and (suited.columns - shown.columns).abs() <= 25
  next.fit(if can_stay { shown } else { suited })
  replace(edit @design, next).layout
}
