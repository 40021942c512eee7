// The balloon as the water shows it: its reflection on the surface, and its shadow on the bed.
import shading { Vec2, direction, rgb, saturate, smoothstep, vec2 }
import ../rules/balloon { Balloon, radius }
import ../rules/grid { point }
import ./color { Color, whole }
import ./image { Image, detail, in_pixels }
import ./slopes { Slope }

const size = F32(radius) * F32(detail)

// How many pixels a slope of 1 shifts a reflection.
pub const mirror_shift = 26

// Visits each pixel that mirrors the balloon, with the color there and the share of it to show.
pub fn reflect(balloon: Balloon, area: Image, slopes: [Slope], show: fn(Size, Color, Int)) {
  center = in_pixels(balloon.place + point(0, balloon.center_height()))
  upright = direction(-F32(balloon.tilt))
  area.each_near(center, 1.7 * size + F32(mirror_shift), (pixel, at) => {
    // It's upside down, and stretched to make up for the slant at which the water is seen.
    offset = (at + slopes[pixel].vector() * F32(mirror_shift) - center) / size * vec2(1, -0.8)
    cover = smoothstep(1.03, 0.97, egg_distance(offset.rotate(upright)))
    if cover > 0.0 {
      show(pixel, skin(offset), (0.62 * cover * F32(whole)).to_int_clamped())
    }
  })
}

// This is 1 on the outline of an egg that narrows toward its knot.
fn egg_distance(offset: Vec2) -> F32 {
  if offset.y < 0.0 { return offset.length() }
  vec2(offset.x * (1.0 + 0.16 * offset.y), offset.y / 1.25).length()
}

fn skin(offset: Vec2) -> Color {
  from_sun = (offset - vec2(-0.4, -0.48)).length()
  rubber = rgb(1, 0.42, 0.3).mix(rgb(0.72, 0.02, 0.08), saturate(from_sun / 1.4))
  Color(rubber.mix(rgb(1, 0.85, 0.8), smoothstep(0.25, 0.05, from_sun)))
}

// The shadow moves away from the sun and softens as the balloon rises.
pub fn cast_shadow(balloon: Balloon, area: Image, slopes: [Slope], edit light: [i32]) {
  center = in_pixels(balloon.place + point(0.5, 0.15) * (balloon.center_height() + 8.0))
  blur = 0.15 + F32(balloon.height) / 150.0
  area.each_near(center, 1.8 * size, (pixel, at) => {
    distance = (at - slopes[pixel].vector() * 5.0 - center).length() / size
    passed = 1.0 - 0.8 * smoothstep(1.0 + blur, 1.0 - blur, distance)
    light[pixel] = i32((F32(light[pixel]) * passed).to_int_clamped())
  })
}
