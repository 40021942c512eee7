// The picture, and the loop that keeps it moving.
import browser
import ./canvas { Canvas }
import ./drawing/bobber { draw_bobber }
import ./drawing/camera { squash }
import ./drawing/land { draw_land, draw_preview }
import ./drawing/pen { Pen, pen_for }
import ./drawing/plants { lawn_tile, paint_lawn }
import ./drawing/rubber { draw_balloon, draw_shadow }
import ./ground
import ./hand
import ./light/image { detail }
import ./rules/water { steps_per_second }
import ./session
import ./viewport

// This is kept so that a pond at rest can be drawn again after a reset of the graphics.
var water_picture: ImageData? = none

task animate {
  var tank = session.opening_tank()
  var last_frame = await Window.next_frame()
  loop {
    now = await Window.next_frame()

    // A very fast screen gets every other frame, which is smooth enough and saves its battery.
    if now - last_frame < 9.5 { continue }

    // A hidden tab gets no frames, so a long gap counts as a short one.
    seconds = min(now - last_frame, 250.0) / 1000.0
    missed = ((now - last_frame) / 1000.0 - seconds) * F64(steps_per_second)
    if missed >= 1.0 { tank.skip_bobbing(Size(missed.to_int_clamped())) }
    last_frame = now
    if session.advance(edit tank, seconds) {
      @water_picture =
        ImageData(Uint8ClampedArray(tank.paint(session.shows_glow)), tank.grid().columns * detail)
    }
  }
}

pub view Stage() {
  <div
    id="pond"
    class="stage"
    tabindex="-1"
    role="img"
    aria-label="The pond"
    class.over-float={hand.is_over_float}
    on.pointerdown={hand.press(event)}
    on.pointermove={hand.move(event)}
    on.pointerup={hand.release(event)}
    on.pointercancel={hand.interrupt(event)}
    on.pointerleave={hand.leave()}
  >
    <WaterLayer/>
    <LandLayer/>
    <AirLayer/>
  </div>
}

// This canvas has a few pixels to each cell, and the browser stretches it over the pond.
view WaterLayer() {
  live grid = ground.on_screen.grid

  <Canvas
    id="water"
    style.left="{session.lens.origin.x}px"
    style.top="{session.lens.origin.y}px"
    style.width="{F64(@grid.columns) * session.lens.scale}px"
    style.height="{F64(@grid.rows) * session.lens.scale * squash}px"
    shows={@water_picture}
    on.draw={if @water_picture is some(picture) { draw_water(value, picture) }}
  />
}

fn draw_water(canvas: HTMLCanvasElement, picture: ImageData) {
  resize(canvas, picture.width, picture.height)
  pen_for(canvas).put_image_data(picture, 0, 0)
}

view LandLayer() {
  var lawn = lawn_tile()
  var lawn_resets = 0

  // The tile isn't on the page, so it can't be a Canvas. A reset can take it and spare the land.
  task keep_lawn {
    @lawn.on_contextrestored(_ => {
      paint_lawn(@lawn)
      @lawn_resets += 1
    })

    await until false  // The listener lasts as long as this task.
  }

  <Canvas
    id="land"
    class="full"
    shows={(ground.revision, viewport.size, @lawn_resets)}
    on.draw={draw_land(wipe(value), session.lens, ground.on_screen, @lawn)}
  />
}

view AirLayer() {
  <Canvas
    id="air"
    class="full"
    shows={
      (
        session.balloon,
        session.lens,
        viewport.size,
        hand.preview,
        ground.bobbers,
        session.bobbers_lift,
      )
    }
    on.draw={draw_air(wipe(value))}
  />
}

fn draw_air(pen: Pen) {
  for place in ground.bobbers.sorted_by(place => place.y) {
    draw_bobber(pen, session.lens, place, session.bobbers_lift)
  }

  below = ground.on_screen.footing_at(session.balloon.place)
  draw_shadow(pen, session.lens, session.balloon, below)
  draw_balloon(pen, session.lens, session.balloon)
  if hand.preview is some(mark) { draw_preview(pen, session.lens, mark) }
}

// Clears a canvas that fills the window, and returns a pen that draws on it in CSS pixels.
fn wipe(canvas: HTMLCanvasElement) -> Pen {
  sharpness = min(window.device_pixel_ratio, 2.0)
  width = (viewport.size.x * sharpness).to_int_clamped()
  height = (viewport.size.y * sharpness).to_int_clamped()
  resize(canvas, width, height)
  pen = pen_for(canvas)
  pen.reset_transform()
  pen.clear_rect(0, 0, width, height)
  pen.scale(sharpness, sharpness)
  pen
}

// Setting a canvas's size resets it, even if that's the size it had.
fn resize(canvas: HTMLCanvasElement, width: Int, height: Int) {
  if canvas.width != width { canvas.width = width }
  if canvas.height != height { canvas.height = height }
}
