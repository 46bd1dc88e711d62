// Reading what's painted on a canvas.
import test_tabs { BrowserTab, css, wait }
import ../hues { Color, Hue }

pub const solid = 255

// A canvas, whose width and height are in its own pixels, whatever size it's shown at.
pub type Canvas {
  tab: BrowserTab,
  target: Text,
  pub readonly width: Size,
  pub readonly height: Size,
}

pub fn Canvas.new(tab: BrowserTab, selector: Str) -> Canvas {
  target = css(selector)
  width = tab.attribute(target, "width")?.to_int() else panic("a canvas has a width")
  height = tab.attribute(target, "height")?.to_int() else panic("a canvas has a height")
  Canvas { tab, target, width, height }
}

// Every reading comes through here. A point is given as shares of the width and the height.
fn Canvas.read(self, across: F64, down: F64) -> (Color, Int) {
  box = @tab.bounding_box(@target)
  found = @tab.color_at(@target, across * box.width, down * box.height)
  (Color { red: u8(found.r), green: u8(found.g), blue: u8(found.b) }, Int(found.a))
}

// This runs from 0, which is bare, to `solid`.
pub fn Canvas.opacity(self, across: F64, down: F64) -> Int { @read(across, down).1 }

// This is none unless the pixel is solid.
pub fn Canvas.pixel(self, column: Int, row: Int) -> Color? {
  (color, opacity) = @read((F64(column) + 0.5) / F64(@width), (F64(row) + 0.5) / F64(@height))
  if opacity == solid { color } else { none }
}

// The hue at a point, once there's been time to paint it. It's none if that's faint or bare.
pub fn hue_at(tab: BrowserTab, selector: Str, across: F64, down: F64) -> Hue? {
  wait(1.5s)  // The beetles are painted a frame apart.
  (color, opacity) = Canvas(tab, selector).read(across, down)
  if opacity > solid / 2 { color.hue() } else { none }
}

// The hue of a spectrum's plot at a wavelength, and at a share of the light that's reflected.
pub fn plotted(tab: BrowserTab, plot: Str, nanometers: F64, share: F64) -> Hue? {
  hue_at(tab, plot, (nanometers - 380.0) / 400.0, 1.0 - share)
}
