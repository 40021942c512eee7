// How much each cell has moved of late, and the tint that shows it. This only reads the water.
import shading { rgb, smoothstep }
import ../rules/grid { Grid }
import ../rules/water { Water }
import ./color { Color, whole }
import ./image { detail }

// It looks at the water 20 times a second, and each look counts for one part in 16. So less than a
// tenth of the glow is older than two seconds, and steady waves make it flicker by a fortieth.
const steps_per_look = 6
const memory = 16

// Each cell's level is its mean distance from the height of the still pond.
pub type Glow { pub readonly levels: List<u32>, steps_to_look: Int = 0 }

pub fn Glow.new(grid: Grid) -> Glow {
  claim result.levels.all(level => level == 0)

  Glow { levels: List.filled(grid.size(), u32(0)) }
}

// This is called after each of the water's steps, so that the frame rate makes no difference.
pub fn Glow.watch(edit self, water: Water) {
  require @levels.size == water.heights.size

  // Water that has stayed flat has no glow, whatever is beside it, and nor has a mirror.
  claim every cell, level in @levels {
    if water.is_still() or (old @levels[cell] == 0 and water.heights[cell] == 0) { level == 0 }
  }

  if water.is_still() {
    @levels.fill(0)
  } else if @steps_to_look > 0 {
    @steps_to_look -= 1
  } else {
    @steps_to_look = steps_per_look - 1
    for cell, edit level in @levels {
      level = u32((Int(level) * (memory - 1) + water.heights[cell].abs()) / memory)
    }
  }
}

// Its color runs from `dim` to `bright` with the light on the water under it.
data Tint { dim: Color, bright: Color, share: Int }

const levels_per_tint = 128

// The tint thickens over faint waves, such as those behind a gap, until it would hide the ripples.
// So over strong ones it shows their light itself, in shades of gold.
const tints: List<Tint> = List.filled_by(512, i => {
  level = F32(i * levels_per_tint)
  (amber, strength) = (rgb(1, 0.64, 0.12), smoothstep(5000, 24_000, level))
  Tint {
    dim: Color(amber.mix(rgb(0.98, 0.72, 0.05), strength)),
    bright: Color(amber.mix(rgb(1, 0.91, 0.28), strength)),
    share: (0.88 * F32(whole) * level * level / (level * level + 3.2e7)).to_int_clamped(),
  }
})

// How well lit the water is, by how green it is, from a trough's shade to a crest's net of light.
const lights: List<Int> = List.filled_by(256, green => {
  (F32(whole) * smoothstep(50, 210, F32(green))).to_int_clamped()
})

// Tints a picture that has four bytes for each pixel. A cell's glow is blended toward that of its
// neighbors, but only within its own pixels, so none shows beyond a wall.
pub fn Glow.tint(self, grid: Grid, edit bytes: [u8]) {
  width = grid.columns * detail
  for row in 0..grid.rows - 1 {
    for column in 0..grid.columns - 1 {
      cell = row * grid.columns + column
      if @levels[cell] == 0 { continue }
      for down in 0..detail {
        for across in 0..detail {
          level = (Int(@levels[cell]) + @levels[cell + down * grid.columns + across]) / 2
          tint = tints[min(level / levels_per_tint, tints.size - 1)]
          at = 4 * ((row * width + column) * detail + down * width + across)
          under = Color.from_opaque(bytes.load_le32(at))
          gold = tint.dim.mix(tint.bright, lights[bytes[at + 1]])
          bytes.store_le32(at, under.mix(gold, tint.share).opaque())
        }
      }
    }
  }
}
