// The pond that's on the page.
import ./built
import ./chimes
import ./drawing/camera { Camera }
import ./ground
import ./rules/balloon { Balloon }
import ./rules/grid { Point }
import ./rules/scenes { Scene }
import ./tank { Tank }
import ./viewport
import ./workshop

// A var can't hold the tank, so handlers leave their requests for the next frame.
pub type Request = bat(way: Point) | bat_toward(target: Point) | tap_bobbers | start_over

var requests: List<Request> = []
var is_still = false
var revision_in_tank = 0
var scene_in_tank = built.scene
var facing_in_tank = ground.facing
var bobbers_started = 0

pub var balloon = first_balloon()
pub var bobbers_lift = 0
pub var splash_count = 0
pub var is_mirror = true
pub var shows_glow = false

pub live lens = Camera(ground.facing.grid(), viewport.size)

fn first_balloon() -> Balloon { (built.scene else Scene.open).balloon(ground.on_screen.grid) }

pub fn visit(scene: Scene) {
  workshop.lay_out(scene)
  ask(:start_over)
}

pub fn revisit(position: Size) {
  workshop.bring_back(position)
  ask(:start_over)
}

// The page has opened, or a pond has been chosen.
pub fn opening_tank() -> Tank {
  var tank = new_tank()
  tank.start_bobbers()
  tank
}

fn new_tank() -> Tank {
  @splash_count = 0
  Tank(ground.on_screen, first_balloon())
}

// A still pond needn't be painted again for this, since a mirror has no glow.
pub fn toggle_glow() { @shows_glow = not @shows_glow }

pub fn ask(request: Request) { @requests.push(request) }

// Moves the pond on by one frame, and returns whether it may look any different.
pub fn advance(edit tank: Tank, seconds: F64) -> Bool {
  if @revision_in_tank != ground.revision {
    @revision_in_tank = ground.revision

    // The turn comes first, so that any change that came with it is seen as it would be without.
    if ground.facing.is_turn_of(@facing_in_tank) {
      @splash_count = 0
      tank.turn(first_balloon())
    }

    if tank.grid() == ground.on_screen.grid {
      tank.reshape(ground.on_screen)
    } else if built.scene is not none and built.scene == @scene_in_tank {
      @splash_count = 0
      tank.refit(ground.on_screen, first_balloon())
    } else {
      tank = new_tank()
    }

    @is_still = false
  }

  @scene_in_tank = built.scene
  @facing_in_tank = ground.facing
  if @bobbers_started != workshop.bobbers_set {
    @bobbers_started = workshop.bobbers_set
    tank.start_bobbers()
    @is_still = false
  }

  if @is_still and @requests.is_empty() { return false }
  for request in @requests {
    match request {
      :bat(way) => tank.bat(way)
      :bat_toward(target) => tank.bat_toward(target)
      :tap_bobbers => tank.tap_bobbers()
      :start_over => tank = opening_tank()
    }
  }

  @requests.clear()
  report = tank.advance(seconds)
  for splash in report.splashes { chimes.play(splash, ground.on_screen.grid) }

  @balloon = report.balloon
  @bobbers_lift = report.lift
  @splash_count += report.splashes.size
  @is_mirror = report.is_mirror
  @is_still = report.is_still
  true
}
