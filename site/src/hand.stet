// What a pointer or a finger does to the pond.
import ./drawing/rubber { offset_on }
import ./rules/grid { point }
import ./session

// A tap this many radii from the balloon's middle still hits it.
const balloon_reach = 1.25

pub fn press(event: PointerEvent) {
  if event.button != 0 { return }
  pixel = point(event.x, event.y)
  offset = offset_on(session.lens, session.balloon, pixel)
  if offset.length() < balloon_reach {
    session.ask(:bat(-offset))
  } else {
    session.ask(:bat_toward(session.ground.grid.keep_inside(session.lens.on_water(pixel))))
  }
}
