// The bottom of the pond: sand and pebbles, which turn blue-green with depth.
import random
import shading { Rgb, Vec2, direction, noise, rgb, saturate, smoothstep, vec2 }
import ../rules/grid { Grid }
import ../rules/terrain { Terrain }
import ./image { Image, detail }

const sand = rgb(0.86, 0.8, 0.62)

const pebble_colors = [
  rgb(0.9, 0.84, 0.7),
  rgb(0.62, 0.62, 0.58),
  rgb(0.84, 0.62, 0.44),
  rgb(0.74, 0.7, 0.6),
  rgb(0.5, 0.53, 0.5),
  rgb(0.98, 0.94, 0.84),
]

// How much of each color comes back up through the water.
const shallow_tint = rgb(0.62, 0.68, 0.54)
const deep_tint = rgb(0.03, 0.36, 0.4)

// The bed as it would look with the pond drained. It's the same on each visit.
pub fn pebbled(grid: Grid) -> Image {
  var bed = Image(grid), chance = random.new(7)
  bed.repaint((at, _) => sand_at(at))
  for _ in 0..grid.size() / 7 {
    (x, y) = chance.float32_pair()
    (size, turn) = chance.float32_pair()
    center = vec2(x * F32(bed.width), y * F32(bed.height))
    if F32(chance.float()) > stoniness(center, vec2(x, y)) { continue }
    shade = pebble_colors[chance.below(pebble_colors.size)]
    add_pebble(edit bed, center, 2.0 + 5.5 * size * size * size, direction(turn * 3.0), shade)
  }

  bed
}

// Sand is patchy and grainy, and lies in wandering ridges.
fn sand_at(at: Vec2) -> Rgb {
  ridges = (0.25 * at.x + 0.6 * at.y + 11.0 * noise(at / 38.0)).sin()
  sand * (0.74 + 0.22 * noise(at / 70.0) + 0.08 * noise(at / 1.5) + 0.035 * ridges)
}

// Pebbles lie in drifts, mostly near the edge, which leaves sand in the middle to show the light.
fn stoniness(at: Vec2, share: Vec2) -> F32 {
  0.015 + smoothstep(0.75, 1.3, 0.7 * noise(at / 60.0 + 9.0) + 1.7 * (share - 0.5).length())
}

fn add_pebble(edit bed: Image, center: Vec2, radius: F32, turn: Vec2, shade: Rgb) {
  bed.repaint_near(center, 1.8 * radius, (at, under) => {
    offset = (at - center) / radius
    distance = (offset.rotate(turn) * vec2(1, 1.3)).length()
    shadow = smoothstep(1.4, 0.6, (offset - vec2(0.2, 0.25)).length())
    lighting = 1.0 - 0.14 * (offset.x + offset.y) - 0.14 * distance * distance
    (under * (1.0 - 0.3 * shadow)).mix(shade * lighting, saturate((1.0 - distance) * radius + 0.5))
  })
}

// Colors the bed by the depth of the water over it, in the rows where that isn't as it was before.
pub fn submerge(dry: Image, before: [F64], terrain: Terrain, edit wet: Image) {
  columns = terrain.grid.columns
  for row in 0..terrain.grid.rows - 2 {
    (start, end) = (row * columns, (row + 1) * columns)
    if before[start..end + columns] == terrain.bed[start..end + columns] { continue }
    (first, last) = (start * detail * detail, end * detail * detail)
    wet.pixels[first..last].copy_from(dry.pixels[first..last])
    for cell in start..end {
      wet.repaint_cell(cell, terrain.bed[cell..], (depth, drained) => {
        drained * shallow_tint.mix(deep_tint, (depth - 20.0) / 44.0)
      })
    }
  }
}
