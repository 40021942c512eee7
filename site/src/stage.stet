// The picture, and the loop that keeps it moving.
import browser
import ./drawing/camera { squash }
import ./drawing/land { draw_land }
import ./drawing/pen { Pen }
import ./drawing/plants { lawn_tile }
import ./light/image { detail }
import ./drawing/rubber { draw_balloon }
import ./hand
import ./session
import ./tank { Tank }

pub view Stage() {
  <div class="stage" role="img" aria-label="The pond" on.pointerdown={hand.press(event)}>
    <WaterLayer/>
    <LandLayer/>
    <AirLayer/>
  </div>
}

// This canvas has a few pixels to each cell, and the browser stretches it over the pond.
view WaterLayer() {
  live grid = session.ground.grid

  <canvas
    id="water"
    width={@grid.columns * detail}
    height={@grid.rows * detail}
    style.left="{session.lens.origin.x}px"
    style.top="{session.lens.origin.y}px"
    style.width="{F64(@grid.columns) * session.lens.scale}px"
    style.height="{F64(@grid.rows) * session.lens.scale * squash}px"
    on.mount={await animate(element)}
  ></canvas>
}

fn animate(canvas: HTMLCanvasElement) {
  pen = canvas.get_context("2d") else return
  var tank = Tank(session.ground, session.balloon)
  var last_frame = await Window.next_frame()
  loop {
    now = await Window.next_frame()

    // A hidden tab gets no frames, so a long gap counts as a short one.
    seconds = min(now - last_frame, 250.0) / 1000.0
    last_frame = now
    if session.advance(edit tank, seconds) {
      pen.put_image_data(ImageData(Uint8ClampedArray(tank.paint()), canvas.width), 0, 0)
    }
  }
}

view LandLayer() {
  var canvas: HTMLCanvasElement? = none
  var lawn = lawn_tile()

  task redraw {
    restart on @canvas, session.ground, session.window_size

    draw_land(wipe(@canvas else return), session.lens, session.ground, @lawn)
  }

  <canvas id="land" class="full" on.mount={@canvas = element}></canvas>
}

view AirLayer() {
  var canvas: HTMLCanvasElement? = none

  task redraw {
    restart on @canvas, session.balloon, session.lens, session.window_size

    draw_balloon(wipe(@canvas else return), session.lens, session.balloon)
  }

  <canvas id="air" class="full" on.mount={@canvas = element}></canvas>
}

// Clears a canvas that fills the window, and returns a pen that draws on it in CSS pixels.
fn wipe(canvas: HTMLCanvasElement) -> Pen {
  sharpness = min(window.device_pixel_ratio, 2.0)
  width = (session.window_size.x * sharpness).to_int_clamped()
  height = (session.window_size.y * sharpness).to_int_clamped()
  if canvas.width != width { canvas.width = width }
  if canvas.height != height { canvas.height = height }
  pen = canvas.get_context("2d") else panic("this canvas has no other kind of context")
  pen.reset_transform()
  pen.clear_rect(0, 0, width, height)
  pen.scale(sharpness, sharpness)
  pen
}
