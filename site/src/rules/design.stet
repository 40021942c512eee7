// All that's kept for the next visit.
import json { Json }
import ./grid { Grid }
import ./layout { Layout }
import ./scenes { Scene }

// `scene` is none once the person has changed the layout.
pub data Design { layout: Layout, scene: Scene? }
pub Design is Json

// The ponds that the person has built, from the one that they saw last.
spec fn Design.own_ponds(self) -> [Layout] {
  if @scene is none { [@layout] } else { [] }
}

pub fn Design.lay_out(edit self, choice: Scene, grid: Grid) {
  claim @scene == choice

  // Looking at a ready-made pond costs none of the last five that were built.
  spec own = old @own_ponds()
  claim identical(@own_ponds(), own[..min(own.size, 5)])

  @layout = choice.layout(grid)
  @scene = choice
}
