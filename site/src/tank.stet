// The pond and its painter. They run as Wasm, and this is all that the page asks of them.
import ./light/painter { Painter }
import ./rules/balloon { Balloon }
import ./rules/grid { Grid, Point }
import ./rules/pond { Pond }
import ./rules/terrain { Terrain }
import ./rules/water { Splash, steps_per_second }

pub unique type Tank { pond: Pond, painter: Painter, steps_due: F64 = 0.0 }

pub data Report { balloon: Balloon, splashes: List<Splash>, is_mirror: Bool, is_still: Bool }

export fn Tank.new(take terrain: Terrain, balloon: Balloon) -> Tank {
  Tank { painter: Painter(terrain), pond: Pond(terrain, balloon) }
}

export fn Tank.grid(self) -> Grid { @pond.terrain.grid }

export fn Tank.reshape(edit self, take terrain: Terrain) {
  @painter.reshape(terrain)
  @pond.reshape(terrain)
}

export fn Tank.bat(edit self, way: Point) { @pond.bat(way) }

export fn Tank.bat_toward(edit self, target: Point) { @pond.bat_toward(target) }

// The pond moves in steps of one length, so it behaves the same at any frame rate.
export fn Tank.advance(edit self, seconds: F64) -> Report {
  var splashes = List<Splash>()
  @steps_due += seconds * F64(steps_per_second)
  while @steps_due >= 0.5 {
    @steps_due -= 1.0
    if @pond.step() is some(splash) { splashes.push(splash) }
  }

  Report {
    balloon: @pond.balloon,
    splashes,
    is_mirror: @pond.water.is_still(),
    is_still: @pond.is_still(),
  }
}

export fn Tank.paint(edit self) -> List<u8> { @painter.paint(@pond.water, @pond.balloon) }
