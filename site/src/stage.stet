// The picture, and the loop that keeps it moving.
import browser
import ./drawing/camera { squash }
import ./light/image { detail }
import ./session

pub view Stage() {
  <div class="stage" role="img" aria-label="The pond"><WaterLayer/></div>
}

// This canvas has a few pixels to each cell, and the browser stretches it over the pond.
view WaterLayer() {
  live grid = session.ground.grid

  <canvas
    id="water"
    width={@grid.columns * detail}
    height={@grid.rows * detail}
    style.left="{session.lens.origin.x}px"
    style.top="{session.lens.origin.y}px"
    style.width="{F64(@grid.columns) * session.lens.scale}px"
    style.height="{F64(@grid.rows) * session.lens.scale * squash}px"
    on.mount={await animate(element)}
  ></canvas>
}

fn animate(canvas: HTMLCanvasElement) {
  pen = canvas.get_context("2d") else return
  var tank = session.new_tank()
  var last_frame = await Window.next_frame()
  loop {
    now = await Window.next_frame()

    // A hidden tab gets no frames, so a long gap counts as a short one.
    _ = tank.advance(min(now - last_frame, 250.0) / 1000.0)
    last_frame = now
    pen.put_image_data(ImageData(Uint8ClampedArray(tank.paint()), canvas.width), 0, 0)
  }
}
