// What the browser keeps. A busy tab's copy of that can be far behind, and there's no lock on it,
// so any save may be written over by a tab that never saw it. So each save also leaves a note of
// its changes, under a key of its own, and lists the notes that it has taken in. Whoever finds a
// note that isn't listed makes those changes again.
import json { Json }
import storage
import ./rules/change { Change, changes_between }
import ./rules/design { Design }
import ./rules/layout { Layout }

pub const key = "pond"
const note_prefix = "pond.note/"

// No tab should be this far behind.
const note_life = 1h

// A note's number is when it was written, in milliseconds, and three random digits.
type NoteNumber = Int

// `notes` is none if a version that knew of none wrote this. It's then taken as it is.
data Saved { design: Design? = none, notes: List<NoteNumber>? = none }
Saved is Json

live slot = storage.slot(key, Saved {}, shows_notice: false)

// The design has the changes of both the listed notes and those that the text missed.
data Seen { text: Text?, design: Design?, listed: List<NoteNumber>, missed: List<NoteNumber> = [] }

// What the browser held when this tab last looked.
var seen = look()

pub live design = @seen.design
pub live has_missed_notes = not @seen.missed.is_empty()
pub live has_failed = @slot.has_failed

pub fn ponds() -> List<Layout> { @seen.design?.ponds() else [] }

// From the oldest.
fn stored_notes() -> List<NoteNumber> {
  Storage.keys(:local).filter_map(name => name.strip_prefix(note_prefix)?.to_int()).sorted()
}

fn note_key(note: NoteNumber) -> Text { "{note_prefix}{note}" }

fn look() -> Seen {
  text = Storage.get(:local, key)
  saved = json.try_decode<Saved>(text else "") else Saved {}
  notes = stored_notes()
  var found = saved.design else return Seen { text, design: none, listed: notes }
  listed = saved.notes else notes
  missed = notes.filter(note => not listed.has(note))
  for note in missed {
    changes = json.try_decode<List<Change>>(Storage.get(:local, note_key(note)) else "") else []
    for change in changes { change.replay(edit found) }
  }

  Seen { text, design: found, listed, missed }
}

// Returns whether another tab has saved since this one last looked.
pub fn look_again() -> Bool {
  is_current = Storage.get(:local, key) == @seen.text
    and stored_notes().all(note => @seen.listed.has(note) or @seen.missed.has(note))
  if not is_current { @seen = look() }
  not is_current and @seen.design is not none
}

// The design has to have taken in what this tab last saw.
pub fn write(next: Design) {
  oldest = (Clock.now() - note_life).ms() * 1000
  forget(spare_notes().filter(note => note < oldest))

  // A note is listed for as long as it could be there, since this tab may not have heard of it yet.
  stored = stored_notes()
  var notes = (@seen.listed + @seen.missed).filter(note => note >= oldest or stored.has(note))
  changes = changes_between(ponds(), next.ponds())
  number = max(Clock.now().ms(), (notes.max() else 0) / 1000 + 1) * 1000 + Random.below(1000)
  if not changes.is_empty() { notes.push(number) }

  // The note comes second, so no tab finds it beside a design that's from before there were notes.
  is_saved = making_room(() => {
    @slot.set(Saved { design: next, notes })
    not @slot.has_failed
  })

  if not is_saved { return }
  @seen = Seen { text: Storage.get(:local, key), design: next, listed: notes }
  if not changes.is_empty() {
    _ = making_room(() => Storage.set(:local, note_key(number), json.encode(changes)))
  }
}

// Those whose changes are in the saved design, from the oldest.
fn spare_notes() -> List<NoteNumber> { stored_notes().filter(note => @seen.listed.has(note)) }

fn forget(notes: [NoteNumber]) {
  for note in notes { _ = Storage.set(:local, note_key(note), none) }
}

// Notes give way, so that they never cost a save.
fn making_room(store: fn() -> Bool) -> Bool {
  while not store() {
    spare = spare_notes()
    forget(spare[..spare.size.ceil_div(2)])
    if spare_notes() == spare { return false }
  }

  true
}
