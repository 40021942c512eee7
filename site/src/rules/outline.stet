// Traces the edge of the turf, by marching squares. The land is drawn from this, so it's where the
// waves find it.
import ./grid { Point }
import ./terrain { Terrain }

// Two neighboring cells with the water's edge between them.
data Crossing { wet: Int, dry: Int }

// One closed loop for each pool and each island.
pub fn shorelines(terrain: Terrain) -> List<List<Point>> {
  var links = link_crossings(terrain), loops = List<List<Point>>()
  for start in links.keys() {
    var crossing = start, points = List<Point>()
    while links.swap_remove(crossing) is some(next) {
      points.push(place_of(terrain, crossing))
      crossing = next
    }

    if not points.is_empty() { loops.push(points) }
  }

  loops
}

// Going round each square of four cells, the shore runs from where you step onto land to where you
// next step off it.
fn link_crossings(terrain: Terrain) -> Map<Crossing, Crossing> {
  columns = terrain.grid.columns
  is_wet = terrain.shore.map(distance => distance > 0.0)
  var links = Map<Crossing, Crossing>()
  for cell in 0..is_wet.size - columns - 1 {
    (right, below) = (cell + 1, cell + columns)
    if is_wet[cell] == is_wet[right]
        and is_wet[cell] == is_wet[below]
        and is_wet[cell] == is_wet[below + 1] {
      continue
    }

    round = [cell, right, below + 1, below, cell, right, below + 1, below]
    for on in 0..4 {
      if not is_wet[round[on]] or is_wet[round[on + 1]] { continue }
      var off = on + 2
      while not is_wet[round[off]] { off += 1 }

      links[Crossing { wet: round[on], dry: round[on + 1] }] = Crossing {
        wet: round[off],
        dry: round[off - 1],
      }
    }
  }

  links
}

fn place_of(terrain: Terrain, crossing: Crossing) -> Point {
  (wet, dry) = (terrain.shore[crossing.wet], terrain.shore[crossing.dry])
  terrain.grid.place_of(crossing.wet).mix(terrain.grid.place_of(crossing.dry), wet / (wet - dry))
}
