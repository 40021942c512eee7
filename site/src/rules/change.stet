// The changes that a save makes, and how a tab that missed them takes them in. tabs.stet says when
// each of these is used.
import json { Json }
import ./design { Design }
import ./grid { Grid, Point, point }
import ./layout { Layout, Mark, Place, bobber_radius, most_bobbers }

// What one save did to one pond, which kept the first of the marks that it had, and added others. A
// new one had none, and one that's removed is left with none. The marks that it had are named by
// their fingerprints, so this is small even if the pond is large.
pub data Change { grid: Grid, had: List<u32> = [], kept: Size = 0, added: List<Mark> = [] }
  where kept <= had.size

pub Change is Json { is_saved = true }

pub fn changes_between(before: [Layout], after: [Layout]) -> List<Change> {
  var gone = before.filter(pond => not after.has(pond)), changes = List<Change>()
  for pond in after {
    if before.has(pond) { continue }
    was = gone.find_where(it => it.grid == pond.grid).map(at => gone.remove(at).marks) else []
    kept = was.common_prefix(pond.marks).size
    had = was.map(fingerprint)
    changes.push(Change { grid: pond.grid, had, kept, added: pond.marks[kept..] })
  }

  changes + gone.map(pond => Change { grid: pond.grid, had: pond.marks.map(fingerprint) })
}

// Makes the change in a design that was saved without it.
pub fn Change.replay(self, edit design: Design) {
  known = Map.of(design.ponds().flat_map(pond => pond.marks), mark => (fingerprint(mark), mark))
  had = @had.filter_map(it => known.get(it))
  kept = @had[..@kept].filter_map(it => known.get(it))

  // Some of the marks may have been undone or removed since. What's left could pass for another
  // pond, so nothing is then taken away.
  before = if had.size == @had.size { had } else { kept }
  take_in(edit design, @pond_with(before), @pond_with(kept + @added))
}

fn Change.pond_with(self, marks: [Mark]) -> List<Layout> {
  if marks.is_empty() { [] } else { [Layout { grid: @grid, marks }] }
}

// Another tab has changed what's saved from `before` to `after`, unknown to this one. Where both
// have changed one pond, it gets both changes, or else each tab's version of it is kept.
pub fn take_in(edit design: Design, before: [Layout], after: [Layout]) {
  claim design.scene == old design.scene and design.layout.grid == old design.layout.grid

  // No mark that either tab has added is lost.
  claim every mark: Mark {
    if has_mark(after, mark) or has_mark(old design.own_ponds(), mark) {
      has_mark(design.own_ponds(), mark) or has_mark(before, mark)
    }
  }

  contested = before.filter(pond => not after.has(pond) and not design.shelf.has(pond))
  shelve_theirs(edit design, before, after)
  for theirs in after {
    if before.has(theirs) { continue }
    base = contested.first_where(it => grew_from(theirs, it) or grew_from(it, theirs)) else continue
    fold_into_ours(edit design, base, design.shelf.find(theirs) else continue)
  }
}

spec fn has_mark(ponds: [Layout], mark: Mark) -> Bool { ponds.any(pond => pond.marks.has(mark)) }

// This shelves the ponds that the other tab added, and lets go of those that it removed.
fn shelve_theirs(edit design: Design, before: [Layout], after: [Layout]) {
  claim identical(design.layout, old design.layout) and design.scene == old design.scene

  // A pond is only gone if one of the two tabs had it, and has it no more.
  claim every pond in after { before.has(pond) or design.own_ponds().has(pond) }
  claim every pond in old design.own_ponds() {
    design.own_ponds().has(pond) or (before.has(pond) and not after.has(pond))
  }

  here = design.ponds()
  added = after.filter(pond => not before.has(pond) and not here.has(pond))
  design.shelf = added + design.shelf.filter(pond => after.has(pond) or not before.has(pond))
}

// The other tab's version of `base` is on the shelf. This puts it into our own, if it fits.
fn fold_into_ours(edit design: Design, base: Layout, position: Size) {
  require position < design.shelf.size

  claim design.scene == old design.scene and design.layout.grid == old design.layout.grid

  // A mark goes only if the other tab took it back.
  claim every mark: Mark {
    if has_mark(old design.own_ponds(), mark) {
      has_mark(design.own_ponds(), mark)
        or (base.marks.has(mark) and not (old design.shelf[position]).marks.has(mark))
    }
  }

  var others = design.shelf
  theirs = others.remove(position)
  if design.scene is none and grew_from(design.layout, base) {
    design.layout = with_both_changes(base, design.layout, theirs) else return
  } else {
    at = others.find_where(pond => grew_from(pond, base)) else return
    others[at] = with_both_changes(base, others[at], theirs) else return
  }

  design.shelf = others
}

// Whether a pond could be another with more built in it.
fn grew_from(pond: Layout, base: Layout) -> Bool {
  pond.grid == base.grid
    and not base.marks.is_empty()
    and without(base.marks, pond.marks).is_empty()
}

// Ours has grown from `base`, which another tab has changed to theirs. This gives ours with that
// change too, or none if it would spoil a mark that either has added.
fn with_both_changes(base: Layout, ours: Layout, theirs: Layout) -> Layout? {
  // It has every mark of both, but for any that the other tab took back.
  claim if result is some(pond) {
    pond.grid == ours.grid and every mark: Mark {
      if theirs.marks.has(mark) or (ours.marks.has(mark) and not base.marks.has(mark)) {
        pond.marks.has(mark)
      }
    }
  }

  // Of two marks that are the same, it's the later that Undo takes back.
  kept = without(ours.marks.reversed(), without(base.marks, theirs.marks)).reversed()
  (our_new, their_new) = (without(ours.marks, base.marks), without(theirs.marks, kept))
  if their_new.any(later => our_new.any(earlier => spoils(later, earlier))) { return none }
  if our_new.any(is_bobber) and ours.bobbers().size + their_new.count(is_bobber) > most_bobbers {
    return none
  }

  Layout { ..ours, marks: kept + their_new }
}

// The marks that are left once each of `others` has canceled one that's the same.
fn without(marks: [Mark], others: [Mark]) -> List<Mark> {
  claim every mark: Mark {
    if marks.has(mark) { result.has(mark) or others.has(mark) }
  }

  claim every mark: Mark {
    if result.has(mark) { marks.has(mark) }
  }

  var left = marks.list()
  for other in others {
    if left.find(other) is some(at) { left.remove(at) }
  }

  left
}

fn is_bobber(mark: Mark) -> Bool { mark is :bobber(_) }

fn spoils(later: Mark, earlier: Mark) -> Bool {
  is_at_odds = match (later, earlier) {
    (_, :stroke(:dig, _)) => false
    (:stroke(:dig, _), _) => true
    (:bobber(_), :stone(_) | :stroke(:bank, _)) => true
    (:stone(_) | :stroke(:bank, _), :bobber(_)) => true
    else => false
  }

  (a, b) = (box_around(later), box_around(earlier))
  is_at_odds and a.0.x <= b.1.x and b.0.x <= a.1.x and a.0.y <= b.1.y and b.0.y <= a.1.y
}

// Its top left and bottom right corners.
fn box_around(mark: Mark) -> (Point, Point) {
  match mark {
    :stone(stone) => (stone.center - stone.radius, stone.center + stone.radius)
    :bobber(place) => (place - bobber_radius, place + bobber_radius)
    :stroke(brush, path) => {
      var low = point(F64.infinity(), F64.infinity()), high = -low
      for place in path { (low, high) = (low.min(place), high.max(place)) }
      (low - brush.radius, high + brush.radius)
    }
  }
}

// Hashing a mark's JSON instead would nearly double the time of a save.
fn fingerprint(mark: Mark) -> u32 {
  match mark {
    :stone(stone) => hash_of(stone.radius, [stone.center])
    :stroke(brush, path) => hash_of(F64(Int(brush)), path)
    :bobber(place) => hash_of(-1.0, [place])
  }
}

fn hash_of(kind: F64, places: [Place]) -> u32 {
  var hash = add_to_hash(0, kind)
  for place in places { hash = add_to_hash(add_to_hash(hash, place.x), place.y) }

  hash
}

fn add_to_hash(hash: u32, number: F64) -> u32 {
  (hash ^ (hash >> 15) ^ u32.wrap((number * 10_000.0).to_int_clamped())) *% 0x9e37_79b1
}
