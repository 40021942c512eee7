// How tabs agree. Each has its own copy of the browser's storage, which can be far behind while the
// tab is busy, and there's no lock on it. saves.stet reads and writes that storage, and
// rules/change.stet puts two tabs' changes together.
//
// One save:
// 1. A tab changes what's built, and calls `save`.
// 2. If it can see a save that it hasn't followed, `take_in` adds that one's changes to its own.
// 3. `saves.write` stores the design, with a list of the notes whose changes are in it. It then
//    leaves a note of its own changes, which `changes_between` finds, under a key of its own.
// 4. The other tabs hear of it, and `follow_others` shows that design in each.
//
// One missed save:
// 1. The first tab saves, and leaves its note. The second can't see that yet, and saves over it.
// 2. The note is still stored, but the second tab's save doesn't list it.
// 3. Any tab that next looks at the storage, even on a later visit, finds such a note in
//    `saves.look`. `Change.replay` makes its changes again in the design that was read.
// 4. A tab that's open shows that design and saves it, with the note listed. On a later visit, that
//    waits for the next save.
import storage
import ./built
import ./display
import ./draft
import ./rules/change { take_in }
import ./saves

live other_tabs = storage.watch(saves.key, on.outside_change: follow_others())

// A tab doesn't follow the others while it's frozen or its own save has been refused, so it looks
// for what it has missed before it saves over that. That can move the ponds along the shelf.
pub fn save() {
  before = saves.ponds()
  if saves.look_again() {
    after = saves.ponds()
    display.follow_layout(built.amend(it => take_in(edit it, before, after)))
  }

  saves.write(built.design)
}

// Every tab shows the same design, or one would save over what was built in another. A pointer's
// mark or a refused save isn't dropped for this, since the next save will take in what's missed.
pub fn follow_others() {
  if draft.is_held or saves.has_failed or not saves.look_again() { return }
  display.follow_layout(built.adopt(saves.design else return))
  display.face_window()
  if saves.has_missed_notes { save() }
}
