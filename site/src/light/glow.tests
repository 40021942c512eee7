// The red, green and blue of water of this color, under an even glow.
fn tinted(level: u32, under: (u8, u8, u8)) -> (Int, Int, Int) {
  grid = Grid { columns: 8, rows: 8 }
  var bytes = List<u8>()
  for _ in 0..grid.size() * detail * detail { bytes.extend([under.0, under.1, under.2, 255]) }

  Glow { levels: List.filled(grid.size(), level) }.tint(grid, edit bytes)
  (bytes[0], bytes[1], bytes[2])
}

type Strong = u32 where 24_000 <= it <= 4_000_000

test "a strong glow is gold over any color, and brighter on a crest than in a trough" (
  level: Strong,
  under: (u8, u8, u8),
) {
  (red, green, blue) = tinted(level, under)
  expect red > 200 and green > 150 and blue < 110
  expect tinted(level, (200, 230, 180)).1 > tinted(level, (15, 80, 95)).1 + 50
}

test "a faint glow is a thin amber, whatever the light under it" {
  expect tinted(2000, (20, 100, 110)) == (41, 105, 102)
  expect tinted(5000, (20, 100, 110)) == (109, 124, 79)
  expect tinted(5000, (200, 230, 180)) == (221, 204, 122)
}
