// The pond that's running on the page.
import ./built
import ./chimes
import ./drawing/camera { Camera }
import ./ground
import ./rules/balloon { Balloon }
import ./rules/facing { Facing }
import ./rules/grid { Point }
import ./rules/scenes { Scene }
import ./tank { Report, Tank }
import ./viewport
import ./workshop

// A var can't hold the tank, so handlers leave their requests for the next frame.
pub type Request = bat(way: Point) | bat_toward(target: Point) | tap_bobbers | start_over

// Enough about the pond to tell how it has changed between two frames.
data Setting { revision: Int, scene: Scene?, facing: Facing, bobbers_set: Int }

// Each of these starts the ripples, the balloon and the count of splashes afresh, and nothing else
// does. They differ in what becomes of the bobbers' run.
type FreshStart =
  | turned    // The run goes on.
  | refitted  // The same ready-made pond has a new grid. The run goes on.
  | replaced  // Any other new grid, such as one that Undo or another tab brings. The run ends.
  | chosen    // A pond was chosen in Ponds. A run starts.

live setting = Setting {
  revision: ground.revision,
  scene: built.scene,
  facing: ground.facing,
  bobbers_set: workshop.bobbers_set,
}

var setting_in_tank = @setting
var requests: List<Request> = []
var is_still = false

pub var balloon = first_balloon()
pub var bobbers_lift = 0
pub var splash_count = 0
pub var is_mirror = true
pub var shows_glow = false

pub live lens = Camera(ground.facing.grid(), viewport.size)

fn first_balloon() -> Balloon { (built.scene else Scene.open).balloon(ground.on_screen.grid) }

pub fn visit(scene: Scene) {
  workshop.lay_out(scene)
  ask(:start_over)
}

pub fn revisit(position: Size) {
  workshop.bring_back(position)
  ask(:start_over)
}

// The page has opened, or a pond has been chosen.
pub fn opening_tank() -> Tank {
  var tank = Tank(ground.on_screen, first_balloon())
  tank.start_bobbers()
  tank
}

// A still pond needn't be painted again for this, since a mirror has no glow.
pub fn toggle_glow() { @shows_glow = not @shows_glow }

pub fn ask(request: Request) { @requests.push(request) }

// Moves the pond on by one frame, and returns whether it may look any different.
pub fn advance(edit tank: Tank, seconds: F64) -> Bool {
  has_changed = follow_setting(edit tank)
  if @is_still and not has_changed and @requests.is_empty() { return false }
  serve_requests(edit tank)
  publish(tank.advance(seconds))
  true
}

// Hands the tank what has changed since the last frame, and returns whether anything had.
fn follow_setting(edit tank: Tank) -> Bool {
  was = replace(edit @setting_in_tank, @setting)
  has_new_ground = @setting.revision != was.revision
  has_new_bobber = @setting.bobbers_set != was.bobbers_set
  if has_new_ground { follow_ground(edit tank, was) }
  if has_new_bobber { tank.start_bobbers() }
  has_new_ground or has_new_bobber
}

fn follow_ground(edit tank: Tank, was: Setting) {
  // The turn comes first, so that any change that came with it is seen as it would be without.
  if ground.facing.is_turn_of(was.facing) { start_afresh(edit tank, :turned) }

  if tank.grid() == ground.on_screen.grid {
    // The ripples, the balloon and the count go on. So does a run, if one of its bobbers is left.
    tank.reshape(ground.on_screen)
  } else if built.scene is not none and built.scene == was.scene {
    start_afresh(edit tank, :refitted)
  } else {
    start_afresh(edit tank, :replaced)
  }
}

fn start_afresh(edit tank: Tank, why: FreshStart) {
  @splash_count = 0
  match why {
    :turned => tank.turn(first_balloon())
    :refitted => tank.refit(ground.on_screen, first_balloon())
    :replaced => tank = Tank(ground.on_screen, first_balloon())
    :chosen => tank = opening_tank()
  }
}

fn serve_requests(edit tank: Tank) {
  for request in @requests {
    match request {
      :bat(way) => tank.bat(way)
      :bat_toward(target) => tank.bat_toward(target)
      :tap_bobbers => tank.tap_bobbers()
      :start_over => start_afresh(edit tank, :chosen)
    }
  }

  @requests.clear()
}

// Tells the rest of the page what happened in a frame.
fn publish(report: Report) {
  for splash in report.splashes { chimes.play(splash, ground.on_screen.grid) }

  @balloon = report.balloon
  @bobbers_lift = report.lift
  @splash_count += report.splashes.size
  @is_mirror = report.is_mirror
  @is_still = report.is_still
}
