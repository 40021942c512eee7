import ./rules/grid { Point, point }
import ./rules/grids { usual_grid }
import ./rules/layout { Layout, Mark, Stone }
import ./rules/scenes { Scene, fringe }

// The splashes of the first two seconds, and the picture after them.
fn played_at(frames_a_second: Int) -> (List<Splash>, List<u8>) {
  terrain = Terrain(Layout { grid: Grid { columns: 72, rows: 56 } })
  balloon = Balloon { place: point(30, 28), height: 10, drift: point(8, 0), is_flying: true }
  var tank = Tank(terrain, balloon), splashes = List<Splash>()
  for _ in 0..2 * frames_a_second {
    splashes.append(tank.advance(1.0 / F64(frames_a_second)).splashes)
  }

  (splashes, tank.paint(true))
}

test "the splashes and the picture are the same at any frame rate" {
  usual = played_at(60)

  // So at one frame a second, two of them share a frame.
  expect usual.0.size == 3
  expect played_at(each(1, 7, 50, 144)) == usual
}

fn run(edit tank: Tank, seconds: Int) {
  for _ in 0..seconds { _ = tank.advance(1.0) }
}

// How red the picture is at each of some places. Deep water has little red, and the glow has much.
fn reds_at(edit tank: Tank, shows_glow: Bool, places: [Point]) -> List<Int> {
  (bytes, area) = (tank.paint(shows_glow), tank.grid())
  places.map(place => {
    cell = area.cell_at(place)
    Int(bytes[8 * (cell / area.columns * 2 * area.columns + cell % area.columns)])
  })
}

fn glow_at(edit tank: Tank, place: Point) -> Int {
  reds_at(edit tank, true, [place])[0] - reds_at(edit tank, false, [place])[0]
}

fn started(grid: Grid, marks: [Mark]) -> Tank {
  var tank = Tank(Terrain(Layout { grid, marks }), Balloon { place: point(25, 40) })
  tank.start_bobbers()
  tank
}

test "a pair's glow is bright between two dark lanes, and holds steady" {
  set_time_limit(5m)
  var tank =
    started(usual_grid, [fringe(usual_grid), :bobber(point(130, 99)), :bobber(point(130, 125))])
  run(edit tank, 12)
  steady = tank.glow.levels[usual_grid.cell_at(point(210, 112))]
  for _ in 0..6 {
    _ = tank.advance(0.05)
    found = reds_at(edit tank, true, [point(210, 112), point(210, 84), point(210, 140)])
    expect found[0] > 190 and found[1] < 60 and found[2] < 60
    expect (Int(tank.glow.levels[usual_grid.cell_at(point(210, 112))]) - steady).abs() < steady / 15
  }
}

test "the glow shows the sandbar's streak, and three beams behind the two gaps" {
  set_time_limit(5m)
  (scene, bright, dark) = each(
    (
      Scene.sandbar,
      [point(245, 112), point(260, 112), point(275, 112)],
      [point(245, 88), point(245, 136)],
    ),
    (
      Scene.gaps,
      [point(175, 85), point(175, 112), point(175, 139)],
      [point(175, 99), point(175, 125)],
    ),
  )

  var tank = Tank(Terrain(scene.layout(usual_grid)), scene.balloon(usual_grid))
  tank.start_bobbers()
  run(edit tank, 12)
  expect reds_at(edit tank, true, bright).all(red => red > 130)
  expect reds_at(edit tank, true, dark).all(red => red < 70)
}

test "a splash glows for a few seconds, and changes only the picture" {
  set_time_limit(120s)

  // The pond is wide enough that no echo comes back in that time.
  ground = Terrain(Layout { grid: Grid { columns: 260, rows: 260 } })
  falling = Balloon { place: point(130, 130), height: 3, is_flying: true }
  var watched = Tank(ground, falling), unseen = Tank(ground, falling)
  run(edit watched, 1)
  expect glow_at(edit watched, point(140, 130)) > 60
  run(edit watched, 2)
  expect glow_at(edit watched, point(140, 130)) < 10
  run(edit unseen, 3)
  expect watched.pond.water.heights == unseen.pond.water.heights
    and not unseen.pond.water.is_still()
}

test "flat water has no glow, even beside the thinnest wall, and nor has a mirror" {
  set_time_limit(120s)
  square = Grid { columns: 90, rows: 90 }
  wall =
    List.filled_by(9, i => Mark.stone(Stone { center: point(48, 1.5 + 11.6 * F64(i)), radius: 6 }))
  var tank = started(square, wall + [:bobber(point(each(38.0, 58.0), 42))])
  run(edit tank, 3)
  (plain, tinted) = (tank.paint(false), tank.paint(true))
  is_left = tank.pond.terrain.bobbers[0] % 90 < 48
  expect plain != tinted
  for pixel in 0..180 * 180 {
    if (pixel % 180 / 2 < 48) != is_left and pixel % 180 / 2 != 48 {
      expect plain[4 * pixel..][..4] == tinted[4 * pixel..][..4]
    }
  }

  tank.tap_bobbers()
  while not tank.advance(0.1).is_mirror {}
  expect tank.paint(true) == tank.paint(false)
}

test "a turn carries the bobbers round, with the time that they had left" {
  var tank = started(Grid { columns: 90, rows: 60 }, [:bobber(point(60, 20))])
  is_stopped = each(false, true)
  if is_stopped { tank.tap_bobbers() }
  run(edit tank, 2)
  tank.turn(Balloon { place: point(25, 40) })
  expect tank.pond.terrain.bobbers.map(cell => tank.grid().place_of(cell)) == [point(39, 60)]
  expect tank.pond.rhythm.steps_left == if is_stopped { 0 } else { 26 * 120 }
  expect tank.advance(1.0).is_mirror == is_stopped
}

test "eight bobbers with no reeds glow gold, with no cream, and their ripples show through" {
  set_time_limit(5m)
  var tank =
    started(usual_grid, List.filled_by(8, i => Mark.bobber(point(70, 100.0 + 12.0 * F64(i)))))
  run(edit tank, 12)
  (bytes, columns) = (tank.paint(true), usual_grid.columns)
  var strong_cells = 0
  for cell, level in tank.glow.levels {
    if level < 24_000 { continue }
    strong_cells += 1
    color = bytes[8 * (cell / columns * 2 * columns + cell % columns)..][..3]
    expect color[0] >= color[1] and Int(color[1]) > Int(color[2]) + 100
  }

  expect strong_cells > 20_000

  // Each wavelength along the middle of the beam has a bright crest and a dim trough.
  for start in 80..250 by 17 {
    greens =
      List.filled_by(2 * 17, x => Int(bytes[4 * (2 * 142 * 2 * columns + 2 * start + x) + 1]))
    expect greens.any(crest => greens.any(trough => crest > trough + 35))
  }
}
