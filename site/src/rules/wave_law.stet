// The wave equation at one cell, for claims alone. It shares no code or constant with the water
// that's proved to follow it.

// A cell's depth, and the height of the surface there.
pub spec data Column { depth: Int, height: Int }

// A cell and the four that border it.
pub spec data Patch { here: Column, left: Column, right: Column, up: Column, down: Column }

// The height that a cell gains in its next step, if it gained `rise` in its last.
pub spec fn Patch.next_rise(self, rise: Int) -> Int {
  damped(rise + (@inflow() - @here.height / 16) / 256)
}

pub spec fn Patch.next_height(self, rise: Int) -> Int { damped(@here.height + @next_rise(rise)) }

spec fn Patch.inflow(self) -> Int {
  flow(@left, @here) + flow(@right, @here) + flow(@up, @here) + flow(@down, @here)
}

spec fn flow(from: Column, to: Column) -> Int {
  min(to.depth, from.depth) * (from.height - to.height)
}

pub spec fn damped(amount: Int) -> Int { max(min(amount * 639 / 640, 4_000_000), -4_000_000) }

// What reeds leave of a height or a rise, if they take this many 256ths of it.
pub spec fn soaked(amount: Int, reeds: Int) -> Int { amount * (256 - reeds) / 256 }

// Reeds never make a ripple or turn one over, and where there are none, nothing changes.
pub proof fn reeds_only_take_away(amount: Int, reeds: u8) {
  claim min(amount, 0) <= soaked(amount, reeds) <= max(amount, 0)
  claim soaked(amount, 0) == amount
}

// Waves travel at speed c where the surface's acceleration is c² times its curvature. This says
// that over a level bed c² is depth / 256, in every direction. The slack is for rounding and
// damping.
pub proof fn speed_follows_depth(patch: Patch, rise: Int) {
  spec depth = patch.here.depth
  spec sides = [patch.left, patch.right, patch.up, patch.down]

  require sides.all(side => side.depth == depth), patch.next_rise(rise).abs() < 4_000_000

  spec curvature = sides.sum(side => side.height) - 4 * patch.here.height
  spec acceleration = patch.next_rise(rise) - rise
  spec slack = 4 + patch.here.height.abs() / 4000 + patch.next_rise(rise).abs() / 600
  claim (acceleration - depth * curvature / 256).abs() <= slack
}
