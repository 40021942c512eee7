// Every canvas on the page is one of these. When the browser resets its graphics, it restores each
// canvas empty, so each has to be drawn again even if nothing else has changed.
import browser

// `on.draw` is given the canvas once it has been on the page for `delay`, whenever `shows` changes,
// and after each reset. It may read other state too, but a change in that draws nothing.
pub view Canvas<T: Copy + Equal + Owned>(
  shows: T,
  delay: Duration = 0s,
  on.draw: HTMLCanvasElement,
  ...canvas,
) {
  var mounted: HTMLCanvasElement? = none
  var resets = 0

  task redraw {
    restart on @mounted, @resets, shows

    on.draw(@mounted else return)
  }

  <canvas
    on.mount={
      if delay > 0s { await sleep(delay) }
      @mounted = element
      element.on_contextrestored(_ => @resets += 1)
    }
    ...
  ></canvas>
}
