// What one save did to one pond. It names the marks that were already there by their fingerprints,
// so it's small even if the pond is large.
import json { Json }
import ./design { Design }
import ./grid { Grid }
import ./layout { Layout, Mark, Place }

// The pond kept the first of the marks that it had, and added others. A new one had none, and one
// that's removed is left with none.
pub data Change { grid: Grid, had: List<u32> = [], kept: Size = 0, added: List<Mark> = [] }
  where kept <= had.size

pub Change is Json { is_saved = true }

// Hashing a mark's JSON instead would nearly double the time of a save.
fn fingerprint(mark: Mark) -> u32 {
  match mark {
    :stone(stone) => hash_of(stone.radius, [stone.center])
    :stroke(brush, path) => hash_of(F64(Int(brush)), path)
    :bobber(place) => hash_of(-1.0, [place])
  }
}

fn hash_of(kind: F64, places: [Place]) -> u32 {
  var hash = stir(0, kind)
  for place in places { hash = stir(stir(hash, place.x), place.y) }

  hash
}

fn stir(hash: u32, number: F64) -> u32 {
  (hash ^ (hash >> 15) ^ u32.wrap((number * 10_000.0).to_int_clamped())) *% 0x9e37_79b1
}

pub fn changes_between(before: [Layout], after: [Layout]) -> List<Change> {
  var gone = before.filter(pond => not after.has(pond)), changes = List<Change>()
  for pond in after {
    if before.has(pond) { continue }
    was = gone.find_where(it => it.grid == pond.grid).map(at => gone.remove(at).marks) else []
    kept = was.common_prefix(pond.marks).size
    had = was.map(fingerprint)
    changes.push(Change { grid: pond.grid, had, kept, added: pond.marks[kept..] })
  }

  changes + gone.map(pond => Change { grid: pond.grid, had: pond.marks.map(fingerprint) })
}

// Makes the change in a design that was saved without it.
pub fn Change.replay(self, edit design: Design) {
  known = Map.of(design.ponds().flat_map(pond => pond.marks), mark => (fingerprint(mark), mark))
  had = @had.filter_map(it => known.get(it))
  kept = @had[..@kept].filter_map(it => known.get(it))

  // Some of the marks may have been undone or removed since. What's left could pass for another
  // pond, so nothing is then taken away.
  before = if had.size == @had.size { had } else { kept }
  design.take_in(@pond_with(before), @pond_with(kept + @added))
}

fn Change.pond_with(self, marks: [Mark]) -> List<Layout> {
  if marks.is_empty() { [] } else { [Layout { grid: @grid, marks }] }
}
