// The bottom of the pond: sand and pebbles, which turn blue-green with depth.
import random
import shading { Rgb, Vec2, direction, noise, rgb, saturate, smoothstep, vec2 }
import ../rules/grid { Grid }
import ../rules/terrain { Terrain }
import ./image { Image, detail }
import ./color { Color }

const sand = rgb(0.86, 0.8, 0.62)

const pebble_colors = [
  rgb(0.9, 0.84, 0.7),
  rgb(0.62, 0.62, 0.58),
  rgb(0.84, 0.62, 0.44),
  rgb(0.74, 0.7, 0.6),
  rgb(0.5, 0.53, 0.5),
  rgb(0.98, 0.94, 0.84),
]

// How much of each color comes back up through the water.
const shallow_tint = rgb(0.58, 0.72, 0.56)
const deep_tint = rgb(0.03, 0.36, 0.4)

// The bed as it would look with the pond drained. It's the same on each visit.
pub fn pebbled(grid: Grid) -> Image {
  var bed = Image(grid), chance = random.new(7)
  bed.repaint((at, _) => sand * (0.74 + 0.22 * noise(at / 70.0) + 0.08 * noise(at / 1.5)))
  for _ in 0..grid.size() / 7 {
    (x, y) = chance.float32_pair()
    (size, turn) = chance.float32_pair()
    center = vec2(x * F32(bed.width), y * F32(bed.height))
    if F32(chance.float()) > stoniness(center, vec2(x, y)) { continue }
    shade = pebble_colors[chance.below(pebble_colors.size)]
    add_pebble(edit bed, center, 2.0 + 5.5 * size * size * size, direction(turn * 3.0), shade)
  }

  bed
}

// Pebbles lie in drifts, mostly near the edge, which leaves sand in the middle to show the light.
fn stoniness(at: Vec2, share: Vec2) -> F32 {
  0.015 + smoothstep(0.75, 1.3, 0.7 * noise(at / 60.0 + 9.0) + 1.7 * (share - 0.5).length())
}

fn add_pebble(edit bed: Image, center: Vec2, radius: F32, turn: Vec2, shade: Rgb) {
  bed.repaint_near(center, 1.8 * radius, (at, under) => {
    offset = (at - center) / radius
    distance = (offset.rotate(turn) * vec2(1, 1.3)).length()
    shadow = smoothstep(1.4, 0.6, (offset - vec2(0.2, 0.25)).length())
    lighting = 1.0 - 0.14 * (offset.x + offset.y) - 0.14 * distance * distance
    (under * (1.0 - 0.3 * shadow)).mix(shade * lighting, saturate((1.0 - distance) * radius + 0.5))
  })
}

// The bed as it's colored by the depth of the water over it.
pub fn submerged(dry: Image, terrain: Terrain) -> Image {
  var wet = copy dry
  columns = terrain.grid.columns
  for cell, depth in terrain.bed {
    tint = shallow_tint.mix(deep_tint, saturate(F32(depth - 20.0) / 44.0))
    first = (cell / columns * dry.width + cell % columns) * detail
    for pixel in [first, first + 1, first + dry.width, first + dry.width + 1] {
      wet.pixels[pixel] = Color(dry.pixels[pixel].rgb() * tint)
    }
  }

  wet
}
