// A color wheel that shows how near a color is to the hue that's wanted.
import browser
import math { tau }
import ../hues { Color, Hue }
import ./wipes { wipeable_canvas }

const size = 128
const center = 64.0
const radius = 54.0
const hub = 0.14  // This is a share of the radius.

pub view Wheel(wanted: Hue, color: Color) {
  live surface = wipeable_canvas()

  task paint {
    restart on @surface.canvas, @surface.wipes, wanted, color

    pen = @surface.canvas?.get_context("2d") else return
    pen.put_image_data(ImageData(disc(wanted), size, size), 0, 0)
    (x, y) = place(color)
    pen.begin_path()
    pen.arc(center + radius * x, center - radius * y, 8, 0, tau)
    pen.fill_style = color.css()
    pen.fill()
    pen.line_width = 3.5
    pen.stroke_style = "#2a2118"
    pen.stroke()
  }

  <canvas
    class="wheel"
    width={size}
    height={size}
    aria-hidden="true"
    on.mount={@surface.hold(element)}
  ></canvas>
}

// The part that would please the collector is solid, and the rest is faint.
fn disc(wanted: Hue) -> List<u8> {
  var pixels = List<u8>()
  for at in 0..size * size {
    (x, y) = ((F64(at % size) + 0.5 - center) / radius, (center - F64(at / size) - 0.5) / radius)
    color = color_at(x, y)
    alpha: u8 = if x.hypot(y) > 1.0 { 0 } else if color.hue() == wanted { 255 } else { 45 }
    pixels.extend([color.red, color.green, color.blue, alpha])
  }

  pixels
}

// Red is on the right, and colors pale toward the hub, which stands for every black.
fn color_at(x: F64, y: F64) -> Color {
  purity = (x.hypot(y) - hub) / (1.0 - hub)
  if purity < 0.0 { return Color { red: 0, green: 0, blue: 0 } }
  turns = y.atan2(x) / tau
  Color {
    red: channel(turns, purity),
    green: channel(turns - 1.0 / 3.0, purity),
    blue: channel(turns - 2.0 / 3.0, purity),
  }
}

// A channel is full within a sixth of a turn of its own direction, and gone by a third.
fn channel(turns: F64, purity: F64) -> u8 {
  missing = (6.0 * (turns - turns.round()).abs() - 1.0).clamp(0.0, 1.0)
  full = 130.0 + 75.0 * purity  // A pale color has to be darker, to show on the paper.
  u8((full * (1.0 - purity * missing)).round().to_int_clamped(0, 255))
}

// This is the inverse of `color_at`.
fn place(color: Color) -> (F64, F64) {
  (red, green, blue) = (F64(color.red), F64(color.green), F64(color.blue))
  most = max(red, max(green, blue))
  spread = most - min(red, min(green, blue))
  if color.hue() == :black { return (0.0, 0.0) }
  if spread == 0.0 { return (hub, 0.0) }
  sixths = if most == red {
    (green - blue) / spread
  } else if most == green {
    2.0 + (blue - red) / spread
  } else {
    4.0 + (red - green) / spread
  }

  angle = sixths * tau / 6.0
  distance = hub + (1.0 - hub) * spread / most
  (angle.cos() * distance, angle.sin() * distance)
}

test "a color is marked where the wheel has that color" {
  (x, y) = (each(-0.7, -0.2, 0.3, 0.6), each(-0.6, 0.0, 0.5))
  found = place(color_at(x, y))
  expect found.0.is_near(x, 0.02) and found.1.is_near(y, 0.02)
}
