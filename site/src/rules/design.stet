// All that's kept for the next visit.
import json { Json }
import ./grid { Grid }
import ./layout { Layout, Mark }
import ./merge { grew_from, merged }
import ./scenes { Scene }

// `scene` is none once the person has changed the layout. The shelf has their earlier ponds, from
// the newest.
pub data Design { layout: Layout, scene: Scene?, shelf: List<Layout> = [] }
pub Design is Json

// The ponds that the person has built, from the one that they saw last.
spec fn Design.own_ponds(self) -> [Layout] {
  if @scene is none { [@layout] + @shelf } else { @shelf }
}

pub fn Design.lay_out(edit self, choice: Scene, grid: Grid) {
  claim @scene == choice

  // Looking at a ready-made pond costs none that was built.
  claim identical(@own_ponds(), old @own_ponds())

  if @scene is none { @shelf.insert(0, @layout) }
  @layout = choice.layout(grid)
  @scene = choice
}

// A ready-made pond takes the shape of this grid. One that someone has built keeps its own, so that
// its walls stay closed.
pub fn Design.fit(edit self, grid: Grid) {
  claim @scene == old @scene and identical(@own_ponds(), old @own_ponds())
  claim @scene is none or @layout.grid == grid

  if @scene is some(choice) { @layout = choice.layout(grid) }
}

// Brings back a pond from the shelf.
pub fn Design.bring_back(edit self, position: Size) {
  require position < @shelf.size

  claim identical(@layout, old @shelf[position])
  claim is_permutation(@own_ponds(), old @own_ponds())

  chosen = @shelf.remove(position)
  if @scene is none { @shelf.insert(0, @layout) }
  @layout = chosen
  @scene = none
}

pub fn Design.remove(edit self, position: Size) {
  require position < @shelf.size

  // Just that pond goes, and the others keep their order.
  claim identical(@shelf[..], (old @shelf)[..position] + (old @shelf)[position + 1..])
  claim identical(@layout, old @layout) and @scene == old @scene

  _ = @shelf.remove(position)
}

// Another tab has changed what's saved from `before` to `after`, unknown to this one. Where both
// have changed one pond, it gets both changes, or else each tab's version of it is kept.
pub fn Design.take_in(edit self, before: [Layout], after: [Layout]) {
  claim @scene == old @scene and @layout.grid == old @layout.grid

  // No mark that either tab has added is lost.
  claim every mark: Mark {
    if has_mark(after, mark) or has_mark(old @own_ponds(), mark) {
      has_mark(@own_ponds(), mark) or has_mark(before, mark)
    }
  }

  contested = before.filter(pond => not after.has(pond) and not @shelf.has(pond))
  @catch_up(before, after)
  for theirs in after {
    if before.has(theirs) { continue }
    base = contested.first_where(it => grew_from(theirs, it) or grew_from(it, theirs)) else continue
    @merge(base, @shelf.find(theirs) else continue)
  }
}

spec fn has_mark(ponds: [Layout], mark: Mark) -> Bool { ponds.any(pond => pond.marks.has(mark)) }

// The other tab's version of `base` is on the shelf. This puts it into our own, if it fits.
fn Design.merge(edit self, base: Layout, position: Size) {
  require position < @shelf.size

  claim @scene == old @scene and @layout.grid == old @layout.grid

  // A mark goes only if the other tab took it back.
  claim every mark: Mark {
    if has_mark(old @own_ponds(), mark) {
      has_mark(@own_ponds(), mark)
        or (base.marks.has(mark) and not (old @shelf[position]).marks.has(mark))
    }
  }

  var others = @shelf
  theirs = others.remove(position)
  if @scene is none and grew_from(@layout, base) {
    @layout = merged(base, @layout, theirs) else return
  } else {
    at = others.find_where(pond => grew_from(pond, base)) else return
    others[at] = merged(base, others[at], theirs) else return
  }

  @shelf = others
}

// This shelves the ponds that the other tab added, and lets go of those that it removed.
fn Design.catch_up(edit self, before: [Layout], after: [Layout]) {
  claim identical(@layout, old @layout) and @scene == old @scene

  // A pond is only gone if one of the two tabs had it, and has it no more.
  claim every pond in after { before.has(pond) or @own_ponds().has(pond) }
  claim every pond in old @own_ponds() {
    @own_ponds().has(pond) or (before.has(pond) and not after.has(pond))
  }

  here = @ponds()
  added = after.filter(pond => not before.has(pond) and not here.has(pond))
  @shelf = added + @shelf.filter(pond => after.has(pond) or not before.has(pond))
}

pub fn Design.ponds(self) -> List<Layout> {
  claim identical(result[..], @own_ponds())

  var all = @shelf
  if @scene is none { all.insert(0, @layout) }
  all
}
