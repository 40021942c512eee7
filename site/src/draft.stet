// The mark that's being made. It's already in the ground, but it isn't yet built or saved. Its
// places are those of the pond as it was built.
import ./ground
import ./rules/joins { joined }
import ./rules/layout { Mark, Place, largest_stone, smallest_stone }
import ./rules/terrain { Terrain }

// A stroke's points are at least this far apart.
const shortest_piece = 1.5

// Only a bank keeps the terrain that it began in, since that's what its ends are joined to.
data Draft { mark: Mark, terrain_before: Terrain? }

var current: Draft? = none

// The one pointer that's building. It stays so until it lifts, even if its mark is dropped first.
pub var holder: Int? = none

pub live is_begun = @current is not none
pub live is_held = @is_begun and @holder is not none
pub live is_by_keys = @is_begun and @holder is none

// `pointer` is none for the keys.
pub fn begin(take mark: Mark, pointer: Int?) {
  terrain_before = if mark is :stroke(:bank, _) { copy ground.as_built } else { none }
  ground.change(it => it.add(mark))
  @current = Draft { mark, terrain_before }
  @holder = pointer
}

pub fn let_go() { @holder = none }

// Grows a stone out to this place, or draws a stroke on to it.
pub fn extend(place: Place) {
  some(draft) = edit @current else return
  match edit draft.mark {
    :stone(stone) => {
      reach = (place - stone.center).length()
      if reach < smallest_stone { return }
      stone.radius = min(reach, largest_stone)
      ground.change(it => it.stones[it.stones.size - 1] = stone)
    }
    :stroke(brush, path) => {
      last = path.last() else place
      if (place - last).length() < shortest_piece { return }
      ground.change(it => it.brush(brush, last, place))
      path.push(place)
    }
    :bobber(_) => return
  }
}

// Joins a bank's ends, removes any bobbers that the mark has covered, and hands the mark over.
pub fn finish() -> Mark? {
  mark = with_joins(try @current.take())
  if ground.bobbers.size < ground.as_built.bobbers.size { ground.change(it => it.finish_mark()) }
  mark
}

fn with_joins(draft: Draft) -> Mark {
  :stroke(:bank, drawn) = draft.mark else return draft.mark
  path = joined(drawn, draft.terrain_before else panic("it's kept as a bank begins"))
  if path != drawn { ground.change(it => it.add(:stroke(:bank, path))) }
  :stroke(:bank, path)
}

// Takes the mark out of the ground, which is left with just what's built.
pub fn discard() {
  @current = none
  ground.remake()
}
