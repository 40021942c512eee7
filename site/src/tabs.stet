// Saves what's built, and follows the saves of other tabs.
import storage
import ./built
import ./display
import ./draft
import ./rules/change { take_in }
import ./saves

live other_tabs = storage.watch(saves.key, on.outside_change: follow_others())

// A tab doesn't follow the others while it's frozen or its own save has been refused, so it looks
// for what it has missed before it saves over that. That can move the ponds along the shelf.
pub fn save() {
  before = saves.ponds()
  if saves.look_again() {
    after = saves.ponds()
    display.follow_layout(built.amend(it => take_in(edit it, before, after)))
  }

  saves.write(built.design)
}

// Every tab has the same ground, or one would save over what was built in another. A pointer's mark
// isn't dropped for this, since its save will catch up.
pub fn follow_others() {
  if draft.is_held or saves.has_failed or not saves.look_again() { return }
  display.follow_layout(built.adopt(saves.design else return))
  display.face_window()
  if saves.has_missed_notes { save() }
}
