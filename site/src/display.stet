// Keeps the ground in step with what's built, and with the window.
import ./built
import ./draft
import ./ground
import ./rules/layout { Layout }
import ./saves
import ./viewport

// What's built may have changed, and the ground is still that of `shown`. If so, any mark that was
// being made there is dropped.
pub fn follow_layout(shown: Layout) {
  layout = built.design.layout
  if layout == shown { return }
  if draft.is_begun {
    draft.discard()
  } else if layout.grid == shown.grid and layout.marks.strip_prefix(shown.marks) is some(more) {
    // In a large pond, this is far quicker than making it again.
    ground.change(it => it.add_finished(more))
  } else {
    ground.remake()
  }
}

// The pond doesn't turn under a mark that's being made.
pub fn face_window() {
  // A turn isn't a change.
  claim identical(built.design, old built.design) and identical(built.history, old built.history)
  claim identical(ground.as_built, old ground.as_built) and saves.write never called

  if not draft.is_begun { ground.turn_to_suit_window() }
}

// Lays out a ready-made pond for the window, or turns a pond of one's own.
pub fn fit_window() {
  follow_layout(built.fit_window())
  face_window()
}

task follow_window {
  restart on viewport.size

  await sleep(300ms)
  if not draft.is_begun { fit_window() }
}
