// The size of the window, in CSS pixels.
import ./rules/grid { Point, point }

pub var size = measure()

fn measure() -> Point {
  (width, height) = Window.size()
  point(F64(width), F64(height))
}

task follow_window {
  loop {
    await Window.wait_for(["resize"])
    @size = measure()
  }
}
