// Sunlight on the bed. One ray falls on each pixel and is bent by the slope there, so that crests
// gather the light into bright nets.
import shading { rgb }
import ../rules/water { Water }
import ./color { Color, whole }
import ./image { Between, Image, detail }
import ./slopes { Slope }

// How many pixels a slope of 1 moves a ray on its way down.
const bending = 11

// Under flat water, each pixel gets one whole ray.
pub fn gather(slopes: [Slope], bed: Image, edit light: [i32]) {
  light.fill(0)
  for pixel, slope in slopes {
    Between { first, across, down } = bed.deflect(pixel, slope, bending)
    both = across * down / whole
    light[first] += i32(whole - across - down + both)
    light[first + bed.width] += i32(down - both)
    light[first + 1] += i32(across - both)
    light[first + bed.width + 1] += i32(both)
  }
}

// A ray can stray under a thin wall, so the light is made even wherever no ripple has come.
pub fn even_out_calm(water: Water, slopes: [Slope], edit light: [i32]) {
  columns = water.grid.columns
  width = columns * detail
  for row in 0..water.grid.rows {
    for column in 0..columns {
      pixel = (row * width + column) * detail
      if water.heights[row * columns + column] != 0 or slopes[pixel] != Slope {} { continue }
      for down in 0..detail {
        for across in 0..detail { light[pixel + down * width + across] = whole }
      }
    }
  }
}

// What some light does to the bed: it scales its color, and the brightest adds gold of its own.
data Exposure { gain: Int, glow: Color }

const exposures: List<Exposure> = List.filled_by(5 * whole, level => {
  rays = F32(level) / F32(whole)
  strength = 4.0 * rays / (rays + 3.0)
  Exposure {
    gain: ((0.64 + 0.36 * strength) * F32(whole)).to_int_clamped(),
    glow: Color(rgb(0.34, 0.2, 0.07) * max(strength - 1.0, 0.0).pow(1.5)),
  }
})

// A color of the bed under the light at a pixel. The sun isn't a point, so that's softened by the
// light around it.
pub inline fn shine(light: [i32], pixel: Size, width: Size, on_bed: Color) -> Color {
  around = Int(light[pixel - 1]) + light[pixel + 1] + light[pixel - width] + light[pixel + width]
  softened = (4 * Int(light[pixel]) + around) >> 3
  exposure = exposures[min(softened, exposures.size - 1)]
  on_bed.scaled(exposure.gain).plus(exposure.glow)
}
