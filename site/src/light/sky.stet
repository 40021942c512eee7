// What still water mirrors: the sky, a leafy bough overhead, and the stones and banks. These colors
// are added to the view of the bed, so they're dim.
import random
import shading { Rgb, Vec2, direction, noise, rgb, saturate, smoothstep, vec2 }
import ../rules/grid { Grid }
import ../rules/layout { Stone }
import ../rules/terrain { Terrain, stone_rise }
import ./image { Image, detail, in_pixels }

const far_sky = rgb(0.14, 0.22, 0.29)
const near_sky = rgb(0.04, 0.1, 0.16)
const cloud = rgb(0.42, 0.43, 0.47)
const shade = rgb(0.02, 0.03, 0)

pub fn clouded(grid: Grid) -> Image {
  var sky = Image(grid)
  size = vec2(F32(sky.width), F32(sky.height))
  sky.repaint((at, _) => {
    nearness = at.y / size.y
    far_sky.mix(near_sky, nearness).mix(cloud, cloud_cover(at) * (1.0 - 0.6 * nearness))
  })

  var chance = random.new(3)
  add_bough(edit sky, edit chance, vec2(size.x - 20.0, 10.0), 2.5, 46.0)
  sky
}

fn cloud_cover(at: Vec2) -> F32 {
  var place = at / vec2(150, 85) + vec2(3.3, 7.9), weight = F32(0.5), total = F32(0)
  for _ in 0..5 {
    total += weight * noise(place)
    place = place * 2.1 + 5.0
    weight *= 0.52
  }

  smoothstep(0.55, 0.7, total)
}

// A bough forks into shorter ones, and the thinnest have leaves.
fn add_bough(edit sky: Image, edit chance: random.Rng, from: Vec2, angle: F32, length: F32) {
  way = direction(angle)
  add_sliver(edit sky, from + way * length / 2.0, way, 0.6 * length, 0.05 * length)
  for leaf in 0..(if length < 30.0 { 3 } else { 0 }) {
    (along, turn) = chance.float32_pair()
    pointing = direction(angle + (0.4 + turn) * (if leaf == 1 { -1.0 } else { 1.0 }))
    add_sliver(edit sky, from + way * length * along + pointing * 6.0, pointing, 6.0, 2.3)
  }

  if length < 17.0 { return }
  (left, right) = chance.float32_pair()
  add_bough(edit sky, edit chance, from + way * length, angle - 0.1 - 0.5 * left, 0.8 * length)
  add_bough(edit sky, edit chance, from + way * length, angle + 0.1 + 0.4 * right, 0.74 * length)
}

fn add_sliver(edit sky: Image, center: Vec2, way: Vec2, long: F32, wide: F32) {
  sky.repaint_near(center, long, (at, behind) => {
    offset = vec2((at - center).dot(way) / long, (at - center).cross(way) / wide)
    behind.mix(shade, 0.85 * smoothstep(1.1, 0.6, offset.length()))
  })
}

// The sky with the land's reflections on it, each of which hangs below the thing itself.
pub fn with_land(sky: Image, terrain: Terrain) -> Image {
  var mirror = copy sky
  overhang = 3 * terrain.grid.columns
  for cell in 0..terrain.shore.size - 2 * overhang {
    if not (-6.0 < terrain.shore[cell] < 2.5) { continue }
    mirror.repaint_cell(cell + overhang, terrain.shore[cell..], (shore, behind) => {
      behind.mix(shade, saturate(0.75 - shore / 2.0))
    })
  }

  for stone in terrain.stones { add_stone(edit mirror, stone) }

  mirror
}

fn add_stone(edit mirror: Image, stone: Stone) {
  radius = F32(stone.radius) * F32(detail)
  center = in_pixels(stone.center) + vec2(0, F32(stone_rise) * radius * 0.8)
  mirror.repaint_near(center, radius, (at, behind) => {
    offset = (at - center) / radius
    rock = shade.mix(rgb(0.2, 0.1, 0.02), saturate(offset.y - 0.3 * offset.x - 0.2))
    behind.mix(rock, saturate((1.0 - offset.length()) * radius / 1.5))
  })
}
