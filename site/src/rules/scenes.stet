// Ready-made ponds, each of which shows one thing that waves do.
import json { Json }
import math { tau }
import ./balloon { Balloon }
import ./grid { Grid, Point, point }
import ./layout { Brush, Layout, Mark, Place, Stone, largest_stone, smallest_stone }
import ./terrain { natural_shoreline }

pub table Scene | title: Str     | caption: Str {
  garden        | "Stone garden" | "Rings bend around stones and cross into nets."
  sandbar       | "Sandbar lens" | "The sand slows and focuses waves. Try Glow."
  oval          | "Echo oval"    | "Each splash gathers again at the other end."
  gaps          | "Two gaps"     | "Rings spread from both gaps, and weave. Try Glow."
  pair          | "Two bobbers"  | "Calm lanes fan out from the pair. Try Glow."
  pool          | "Walled pool"  | "The pool stays a mirror until you dig a way in."
  open          | "Open water"   | "An empty pond, to build in as you like."
}

pub Scene is Json

// How far along the pond its waves begin, at the balloon's first landing or at a lone bobber.
const source = -0.81

// Scenes are laid out from the pond's middle, along its longer side, so they suit a phone too.
// There's always water for about 1.3 units along and 0.8 across.
data Frame { middle: Point, along: Point, across: Point }

fn Frame.new(grid: Grid) -> Frame {
  middle = grid.far_corner() / 2.0
  unit = min(max(middle.x, middle.y) / 1.45, min(middle.x, middle.y))
  along = if middle.x >= middle.y { point(unit, 0) } else { point(0, unit) }
  Frame { middle, along, across: point(along.y, along.x) }
}

fn Frame.unit(self) -> F64 { @along.length() }

fn Frame.at(self, along: F64, across: F64) -> Place { @middle + @along * along + @across * across }

fn Frame.stone(self, along: F64, across: F64, size: F64) -> Mark {
  radius = (size * @unit()).clamp(smallest_stone, largest_stone)
  :stone(Stone { center: @at(along, across), radius })
}

fn Frame.oval(self, brush: Brush, center: Point, long: F64, wide: F64) -> Mark {
  :stroke(brush, List.filled_by(65, i => {
    angle = tau * F64(i) / 64.0
    @at(center.x + long * angle.cos(), center.y + wide * angle.sin())
  }))
}

// A round sandbar, which is filled in with rings.
fn Frame.shoal(self, center: Point, radius: F64) -> List<Mark> {
  outer = radius - Brush.shallows.radius / @unit()
  [0.2, 0.6, 1.0].map(share => @oval(:shallows, center, outer * share, outer * share))
}

// Each gap is half a wavelength wide in a pond of any size. Wider ones throw beams, and not rings.
fn Frame.wall_with_gaps(self) -> List<Mark> {
  (inner, outer) = (10.05 / @unit(), 25.95 / @unit())
  [(-2.0, -outer), (-inner, inner), (outer, 2.0)].map(((from, to)) => {
    Mark.stroke(:bank, [@at(-0.4, from), @at(-0.4, to)])
  })
}

// They're two wavelengths apart in a pond of any size, which leaves two calm lanes on each side.
fn Frame.pair(self) -> List<Mark> {
  [-17.0, 17.0].map(across => Mark.bobber(@at(-0.5, across / @unit())))
}

// Reeds all along the shore, so that it doesn't echo.
pub fn fringe(grid: Grid) -> Mark {
  shore = natural_shoreline(grid).map(place => Place(place))
  :stroke(:reeds, shore + shore[..1])
}

fn Frame.garden(self) -> List<Mark> {
  [
    @oval(:shallows, point(0.66, 0.3), 0.2, 0.07),
    @oval(:shallows, point(0.86, 0.48), 0.2, 0.09),
    @oval(:shallows, point(0.95, 0.68), 0.35, 0.09),
    @stone(0.0, -0.42, 0.16),
    @stone(0.22, -0.3, 0.08),
    @stone(0.78, -0.42, 0.11),
    @stone(-0.82, 0.48, 0.13),
    @stone(-0.6, 0.58, 0.07),
  ]
}

pub fn Scene.layout(self, grid: Grid) -> Layout {
  frame = Frame(grid)
  marks: List<Mark> = match self {
    :garden => frame.garden()
    :sandbar => frame.shoal(point(0.1, 0), 0.42) + [fringe(grid), :bobber(frame.at(source, 0))]
    :oval => [frame.oval(:bank, point(0, 0), 1.1, 0.72)]
    :gaps => frame.wall_with_gaps() + [fringe(grid), :bobber(frame.at(source, 0))]
    :pair => frame.pair() + [fringe(grid)]
    :pool => [frame.oval(:bank, point(0.4, 0), 0.42, 0.42)]
    :open => []
  }

  Layout { grid, marks }
}

// The balloon starts in the air, over the spot that shows the scene best. Where bobbers do that,
// it's off to the far side, and so hides none of them.
pub fn Scene.balloon(self, grid: Grid) -> Balloon {
  frame = Frame(grid)
  drift = if self == :garden { frame.along * 0.36 + frame.across * 0.08 } else { point(0, 0) }
  along = if self == :open { 0.0 } else { source }
  across = if self is :sandbar | :gaps | :pair { -0.45 } else { 0.0 }
  place = grid.keep_inside(frame.at(along, across), margin: balloon.radius)
  Balloon { place, height: 28, drift, is_flying: true, tilt: 0.2 }
}
