// What the browser keeps: one save, and a note of each recent save's changes. tabs.stet says why.
import json { Json }
import storage
import ./rules/change { Change, changes_between }
import ./rules/design { Design }
import ./rules/layout { Layout }

pub const key = "pond"
const note_prefix = "pond.note/"

// No tab should be this far behind.
const note_life = 1h

// Notes sort by their numbers, which say when they were written. Each millisecond has many numbers,
// so that two tabs are unlikely to pick the same one.
type NoteNumber = Int

const numbers_per_ms = 1000

// `notes` is none if a version that knew of none wrote this. It's then taken as it is.
data Saved { design: Design? = none, notes: List<NoteNumber>? = none }
Saved is Json

live slot = storage.slot(key, Saved {}, shows_notice: false)

// The design has the changes of both the listed notes and those that the text missed.
data Seen { text: Text?, design: Design?, listed: List<NoteNumber>, missed: List<NoteNumber> = [] }

// What the browser held when this tab last looked.
var seen = look()

pub live design = @seen.design
pub live has_missed_notes = not @seen.missed.is_empty()
pub live has_failed = @slot.has_failed

pub fn ponds() -> List<Layout> { @seen.design?.ponds() else [] }

// Returns whether another tab has saved since this one last looked.
pub fn look_again() -> Bool {
  is_current = Storage.get(:local, key) == @seen.text
    and stored_notes().all(note => @seen.listed.has(note) or @seen.missed.has(note))
  if not is_current { @seen = look() }
  not is_current and @seen.design is not none
}

// Reads the save, and makes again the changes of any notes that it doesn't list.
fn look() -> Seen {
  text = Storage.get(:local, key)
  saved = json.try_decode<Saved>(text else "") else Saved {}
  notes = stored_notes()
  var found = saved.design else return Seen { text, design: none, listed: notes }
  listed = saved.notes else notes
  missed = notes.filter(note => not listed.has(note))
  for note in missed {
    for change in read_note(note) { change.replay(edit found) }
  }

  Seen { text, design: found, listed, missed }
}

// The design has to have taken in what this tab last saw.
pub fn write(next: Design) {
  var notes = prune_notes()
  changes = changes_between(ponds(), next.ponds())
  note = number_after(notes)
  if not changes.is_empty() { notes.push(note) }

  // The note comes second, so no tab finds it beside a design that's from before there were notes.
  is_saved = write_save(next, notes)
  if is_saved and not changes.is_empty() { write_note(note, changes) }
}

// Returns false if the browser refuses it.
fn write_save(next: Design, notes: [NoteNumber]) -> Bool {
  is_saved = making_room(() => {
    @slot.set(Saved { design: next, notes })
    not @slot.has_failed
  })

  if is_saved {
    @seen = Seen { text: Storage.get(:local, key), design: next, listed: notes }
  }

  is_saved
}

fn write_note(note: NoteNumber, changes: List<Change>) {
  _ = making_room(() => Storage.set(:local, note_key(note), json.encode(changes)))
}

fn read_note(note: NoteNumber) -> List<Change> {
  json.try_decode<List<Change>>(Storage.get(:local, note_key(note)) else "") else []
}

fn note_key(note: NoteNumber) -> Text { "{note_prefix}{note}" }

// From the oldest.
fn stored_notes() -> List<NoteNumber> {
  Storage.keys(:local).filter_map(name => name.strip_prefix(note_prefix)?.to_int()).sorted()
}

// Those whose changes are in the saved design, from the oldest.
fn spare_notes() -> List<NoteNumber> { stored_notes().filter(note => @seen.listed.has(note)) }

// It's of a later millisecond than any of these, even if the clock has been set back.
fn number_after(notes: [NoteNumber]) -> NoteNumber {
  latest_ms = (notes.max() else 0) / numbers_per_ms
  max(Clock.now().ms(), latest_ms + 1) * numbers_per_ms + Random.below(numbers_per_ms)
}

// Forgets the spare notes that are too old, and returns those that a save still has to list.
fn prune_notes() -> List<NoteNumber> {
  oldest = (Clock.now() - note_life).ms() * numbers_per_ms
  forget(spare_notes().filter(note => note < oldest))

  // A note is listed for as long as it could be there, since this tab may not have heard of it yet.
  stored = stored_notes()
  (@seen.listed + @seen.missed).filter(note => note >= oldest or stored.has(note))
}

fn forget(notes: [NoteNumber]) {
  for note in notes { _ = Storage.set(:local, note_key(note), none) }
}

// Notes give way, so that they never cost a save.
fn making_room(store: fn() -> Bool) -> Bool {
  while not store() {
    spare = spare_notes()
    forget(spare[..spare.size.ceil_div(2)])
    if spare_notes() == spare { return false }
  }

  true
}
