// The picture, and the loop that keeps it moving. When the browser resets its graphics, it restores
// each canvas empty, so each is then drawn again.
import browser
import ./drawing/bobber { draw_bobber }
import ./drawing/camera { squash }
import ./drawing/land { draw_land, draw_preview }
import ./drawing/pen { Pen }
import ./drawing/plants { lawn_tile, paint_lawn }
import ./drawing/rubber { draw_balloon, draw_shadow }
import ./ground
import ./hand
import ./light/image { detail }
import ./rules/water { steps_per_second }
import ./session
import ./viewport
import ./workshop

pub view Stage() {
  <div
    id="pond"
    class="stage"
    tabindex="-1"
    role="img"
    aria-label="The pond"
    class.over-float={hand.is_over_float}
    on.pointerdown={hand.press(event)}
    on.pointermove={hand.move(event)}
    on.pointerup={hand.release(event)}
    on.pointercancel={hand.interrupt(event)}
    on.pointerleave={hand.leave()}
  >
    <WaterLayer/>
    <LandLayer/>
    <AirLayer/>
  </div>
}

// This canvas has a few pixels to each cell, and the browser stretches it over the pond.
view WaterLayer() {
  live grid = ground.on_screen.grid

  <canvas
    id="water"
    style.left="{session.lens.origin.x}px"
    style.top="{session.lens.origin.y}px"
    style.width="{F64(@grid.columns) * session.lens.scale}px"
    style.height="{F64(@grid.rows) * session.lens.scale * squash}px"
    on.mount={await animate(element)}
  ></canvas>
}

var is_water_wiped = false

fn animate(canvas: HTMLCanvasElement) {
  pen = canvas.get_context("2d") else return
  canvas.on_contextrestored(_ => @is_water_wiped = true)
  var tank = session.opening_tank()
  var last_frame = await Window.next_frame()
  loop {
    now = await Window.next_frame()

    // A very fast screen gets every other frame, which is smooth enough and saves its battery.
    if now - last_frame < 9.5 { continue }

    // A hidden tab gets no frames, so a long gap counts as a short one.
    seconds = min(now - last_frame, 250.0) / 1000.0
    missed = ((now - last_frame) / 1000.0 - seconds) * F64(steps_per_second)
    if missed >= 1.0 { tank.skip_bobbing(Size(missed.to_int_clamped())) }
    last_frame = now
    if session.advance(edit tank, seconds) or @is_water_wiped {
      @is_water_wiped = false
      picture =
        ImageData(Uint8ClampedArray(tank.paint(session.shows_glow)), tank.grid().columns * detail)
      resize(canvas, picture.width, picture.height)
      pen.put_image_data(picture, 0, 0)
    }
  }
}

view LandLayer() {
  var canvas: HTMLCanvasElement? = none
  var lawn = lawn_tile()
  var resets = 0

  task redraw {
    restart on @canvas, @resets, ground.revision, viewport.size

    draw_land(wipe(@canvas else return), session.lens, ground.on_screen, @lawn)
  }

  <canvas
    id="land"
    class="full"
    on.mount={
      @canvas = element
      element.on_contextrestored(_ => @resets += 1)
      @lawn.on_contextrestored(_ => {
        paint_lawn(@lawn)
        @resets += 1
      })
    }
  ></canvas>
}

view AirLayer() {
  var canvas: HTMLCanvasElement? = none
  var resets = 0

  task redraw {
    restart on @canvas,
      @resets,
      session.balloon,
      session.lens,
      viewport.size,
      hand.preview,
      ground.bobbers,
      session.bobbers_lift

    pen = wipe(@canvas else return)
    for place in ground.bobbers.sorted_by(place => place.y) {
      draw_bobber(pen, session.lens, place, session.bobbers_lift)
    }

    below = ground.on_screen.footing_at(session.balloon.place)
    draw_shadow(pen, session.lens, session.balloon, below)
    draw_balloon(pen, session.lens, session.balloon)
    if hand.preview is some(mark) { draw_preview(pen, session.lens, mark) }
  }

  <canvas
    id="air"
    class="full"
    on.mount={
      @canvas = element
      element.on_contextrestored(_ => @resets += 1)
    }
  ></canvas>
}

// Clears a canvas that fills the window, and returns a pen that draws on it in CSS pixels.
fn wipe(canvas: HTMLCanvasElement) -> Pen {
  sharpness = min(window.device_pixel_ratio, 2.0)
  width = (viewport.size.x * sharpness).to_int_clamped()
  height = (viewport.size.y * sharpness).to_int_clamped()
  resize(canvas, width, height)
  pen = canvas.get_context("2d") else panic("this canvas has no other kind of context")
  pen.reset_transform()
  pen.clear_rect(0, 0, width, height)
  pen.scale(sharpness, sharpness)
  pen
}

// Setting a canvas's size resets it, even if that's the size it had.
fn resize(canvas: HTMLCanvasElement, width: Int, height: Int) {
  if canvas.width != width { canvas.width = width }
  if canvas.height != height { canvas.height = height }
}
