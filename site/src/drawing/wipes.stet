// Holds a view's canvas, and tells the view when that has to be painted again.
import browser

pub helper wipeable_canvas() {
  pub var canvas: HTMLCanvasElement? = none

  // A restart of the browser's graphics wipes each canvas, in its own time.
  pub var wipes = 0

  pub fn hold(element: HTMLCanvasElement) {
    @canvas = element
    element.on_contextrestored(_ => @wipes += 1)
  }

  // Makes a square canvas that's never shown. Its wipes are counted too.
  pub fn offscreen(size: Size) -> OffscreenCanvas {
    spare = OffscreenCanvas(size, size)
    spare.on_contextrestored(_ => @wipes += 1)
    spare
  }
}
