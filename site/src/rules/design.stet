// All that's kept for the next visit.
import json { Json }
import ./grid { Grid }
import ./layout { Layout }
import ./scenes { Scene }

// `scene` is none once the person has changed the layout. The shelf has their earlier ponds, from
// the newest.
pub data Design { layout: Layout, scene: Scene?, shelf: List<Layout> = [] }
pub Design is Json

// The ponds that the person has built, from the one that they saw last.
pub spec fn Design.own_ponds(self) -> [Layout] {
  if @scene is none { [@layout] + @shelf } else { @shelf }
}

pub fn Design.lay_out(edit self, choice: Scene, grid: Grid) {
  claim @scene == choice

  // Looking at a ready-made pond costs none that was built.
  claim identical(@own_ponds(), old @own_ponds())

  if @scene is none { @shelf.insert(0, @layout) }
  @layout = choice.layout(grid)
  @scene = choice
}

// A ready-made pond takes the shape of this grid. One that someone has built keeps its own, so that
// its walls stay closed.
pub fn Design.fit(edit self, grid: Grid) {
  claim @scene == old @scene and identical(@own_ponds(), old @own_ponds())
  claim @scene is none or @layout.grid == grid

  if @scene is some(choice) { @layout = choice.layout(grid) }
}

// Brings back a pond from the shelf.
pub fn Design.bring_back(edit self, position: Size) {
  require position < @shelf.size

  claim identical(@layout, old @shelf[position])
  claim is_permutation(@own_ponds(), old @own_ponds())

  chosen = @shelf.remove(position)
  if @scene is none { @shelf.insert(0, @layout) }
  @layout = chosen
  @scene = none
}

pub fn Design.remove(edit self, position: Size) {
  require position < @shelf.size

  // Just that pond goes, and the others keep their order.
  claim identical(@shelf[..], (old @shelf)[..position] + (old @shelf)[position + 1..])
  claim identical(@layout, old @layout) and @scene == old @scene

  _ = @shelf.remove(position)
}

pub fn Design.ponds(self) -> List<Layout> {
  claim identical(result[..], @own_ponds())

  var all = @shelf
  if @scene is none { all.insert(0, @layout) }
  all
}
