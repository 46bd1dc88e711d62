// Reading what's painted on a canvas.
import test_tabs { BrowserTab, css, wait }
import ../hues { Color, Hue }

// A canvas that's read by its own pixels, whatever size it's shown at.
pub type Canvas {
  tab: BrowserTab,
  target: Text,
  pub readonly width: Size,
  pub readonly height: Size,
}

pub fn Canvas.new(tab: BrowserTab, selector: Str) -> Canvas {
  target = css(selector)
  width = tab.attribute(target, "width")?.to_int() else panic("a canvas has a width")
  height = tab.attribute(target, "height")?.to_int() else panic("a canvas has a height")
  Canvas { tab, target, width, height }
}

// This is none unless the pixel is solid.
pub fn Canvas.pixel(self, column: Int, row: Int) -> Color? {
  box = @tab.bounding_box(@target)
  x = (F64(column) + 0.5) * box.width / F64(@width)
  y = (F64(row) + 0.5) * box.height / F64(@height)
  found = @tab.color_at(@target, x, y)
  if found.a < 255 { return none }
  Color { red: u8(found.r), green: u8(found.g), blue: u8(found.b) }
}

// The hue at a point on a canvas, given as shares of its width and height. It's none if that's
// bare.
pub fn hue_at(tab: BrowserTab, canvas: Str, across: F64, down: F64) -> Hue? {
  wait(1.5s)  // The beetles are painted a frame apart.
  box = tab.bounding_box(css(canvas))
  pixel = tab.color_at(css(canvas), across * box.width, down * box.height)
  if pixel.a < 128 { return none }
  Color { red: u8(pixel.r), green: u8(pixel.g), blue: u8(pixel.b) }.hue()
}

// The hue of a spectrum's plot at a wavelength, and at a share of the light that's reflected.
pub fn plotted(tab: BrowserTab, plot: Str, nanometers: F64, share: F64) -> Hue? {
  hue_at(tab, plot, (nanometers - 380.0) / 400.0, 1.0 - share)
}
