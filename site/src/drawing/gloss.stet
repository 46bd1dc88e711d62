// The grooves, pits and highlights of a shell. These set angles and shades, and never a color.
import ../hues { Color }
import ../lamps { Lamp }
import ./anatomy { Plate }
import ./sheen { Sheen }
import ./space { Axes, Vector, ramp }

// How the surface at one spot departs from a smooth egg.
data Relief { slope: Vector = Vector {}, shade: F64 = 1.0 }

// `spot` and `normal` are on the beetle, before it's tilted.
pub fn color(plate: Plate, spot: Vector, normal: Vector, axes: Axes, sheen: Sheen) -> Color {
  relief = match plate {
    :wing_cases => grooves(spot)
    :thorax | :head => pits(spot)
    :eye => Relief { shade: 0.3 }
  }

  facing = axes.place(normal + relief.slope + grain(spot)).unit()
  belly_shade = 0.3 + 0.7 * ramp(normal.z, -0.1, 0.55)
  sheen.color(facing.z, relief.shade * belly_shade * lighting(facing, sheen.lamp))
}

// Fine grooves run down the wing cases and gather at the tail, with a deep seam between the two.
fn grooves(spot: Vector) -> Relief {
  across = spot.x.abs() * 15.0 / (1.0 - 0.85 * spot.y * spot.y).sqrt()
  offset = across - across.round()
  depth = ramp(offset.abs(), 0.2, 0.0)
  seam = ramp(spot.x.abs(), 0.002, 0.011)
  Relief {
    slope: Vector { x: -spot.x.sign() * offset * (0.5 - offset.abs()) * (0.5 + 3.0 * depth) },
    shade: (1.0 - 0.2 * depth) * (0.15 + 0.85 * seam),
  }
}

// Each cell of a grid has one small dent, somewhere near its middle.
fn pits(spot: Vector) -> Relief {
  (x, y) = (spot.x * 26.0, spot.y * 26.0)
  offset = Vector { x: x - x.round(), y: y - y.round() } - scatter(x.round(), y.round()) * 0.5
  depth = ramp(offset.dot(offset), 0.06, 0.0)
  Relief { slope: offset * (-1.4 * depth), shade: 1.0 - 0.2 * depth }
}

// The layers aren't perfectly flat, which makes a shell sparkle.
fn grain(spot: Vector) -> Vector {
  scatter((spot.x * 190.0).round(), (spot.y * 190.0).round()) * 0.035
}

// An offset of up to a half each way, which looks random but is always the same for a cell.
fn scatter(column: F64, row: F64) -> Vector {
  a = fraction(column * 0.1031 + row * 0.3713) + 3.0
  b = fraction(column * 0.7549 + row * 0.5698) + 5.0
  Vector { x: fraction(a * b * 37.17) - 0.5, y: fraction(a * b * 91.73) - 0.5 }
}

fn fraction(value: F64) -> F64 { value - value.floor() }

// The lamp fills the room with light, and is itself mirrored up and to the left.
fn lighting(facing: Vector, lamp: Lamp) -> F64 {
  (x, y) = (1.4 * facing.x + 0.2, 1.4 * facing.y - 0.06)
  distance = (x * x + y * y).sqrt()
  room = 0.5 + 0.55 * ramp(distance, 0.62, 0.1)
  mirrored = if lamp == :window {
    pane(x, 0.11) * pane(y, 0.13)
  } else {
    ramp(distance, 0.15, 0.02)
  }

  far_wall = ramp((distance - 0.8).abs(), 0.18, 0.0)
  room + 0.7 * mirrored + 0.65 * far_wall
}

// Across a window there are two panes, with a bar between them.
fn pane(offset: F64, half_width: F64) -> F64 {
  ramp(offset.abs(), half_width + 0.03, half_width - 0.03) * ramp(offset.abs(), -0.01, 0.025)
}
