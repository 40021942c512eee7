// The pond that's on the page.
import ./drawing/camera { Camera }
import ./rules/balloon { Balloon }
import ./rules/grid { Point, point }
import ./tank { Tank }
import ./viewport
import ./workshop

// A var can't hold the tank, so handlers leave their requests for the next frame.
pub type Request = bat(way: Point) | bat_toward(target: Point)

var requests: List<Request> = []
var is_still = false
var revision_in_tank = 0

pub var balloon = Balloon {
  place: workshop.ground.grid.far_corner() / 3.0,
  height: 30,
  is_flying: true,
}

pub var splash_count = 0
pub var is_mirror = true

pub live lens = Camera(workshop.ground.grid, viewport.size)

pub fn ask(request: Request) { @requests.push(request) }

// Moves the pond on by one frame, and returns whether it may look any different.
pub fn advance(edit tank: Tank, seconds: F64) -> Bool {
  if @revision_in_tank != workshop.revision {
    @revision_in_tank = workshop.revision
    tank.reshape(workshop.ground)
    @is_still = false
  }

  if @is_still and @requests.is_empty() { return false }
  for request in @requests {
    match request {
      :bat(way) => tank.bat(way)
      :bat_toward(target) => tank.bat_toward(target)
    }
  }

  @requests.clear()
  report = tank.advance(seconds)
  @balloon = report.balloon
  @splash_count += report.splashes.size
  @is_mirror = report.is_mirror
  @is_still = report.is_still
  true
}
