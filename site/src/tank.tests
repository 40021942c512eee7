import ./rules/grid { point }
import ./rules/layout { Layout }

// The splashes of the first two seconds, and the picture after them.
fn played_at(frames_a_second: Int) -> (List<Splash>, List<u8>) {
  terrain = Terrain(Layout { grid: Grid { columns: 72, rows: 56 } })
  balloon = Balloon { place: point(30, 28), height: 10, drift: point(8, 0), is_flying: true }
  var tank = Tank(terrain, balloon), splashes = List<Splash>()
  for _ in 0..2 * frames_a_second {
    splashes.append(tank.advance(1.0 / F64(frames_a_second)).splashes)
  }

  (splashes, tank.paint())
}

test "the splashes and the picture are the same at any frame rate" {
  usual = played_at(60)

  // So at one frame a second, two of them share a frame.
  expect usual.0.size == 3
  expect played_at(each(1, 7, 50, 144)) == usual
}
