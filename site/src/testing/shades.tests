// Whether a drawn color is a darker or paler form of another.
import ../drawing/sheen { Sheen }
import ../hues { Color }

// A color's offset from gray. Scaling the color or adding white changes only the offset's length.
fn tint(color: Color) -> (F64, F64) {
  (red, green, blue) = (F64(color.red), F64(color.green), F64(color.blue))
  (red - (green + blue) / 2.0, (green - blue) * F64(0.75).sqrt())
}

// Whether `drawn` has just the hue of `color`, but for rounding. Each time that the channels are
// rounded, the offset can move by 1.
pub fn is_shade_of(drawn: Color, color: Color, roundings: Int = 1) -> Bool {
  ((x, y), (toward_x, toward_y)) = (tint(drawn), tint(color))
  scale = max(0.0, x * toward_x + y * toward_y) / max(1e-9, toward_x.hypot(toward_y).powi(2))
  (x - scale * toward_x).hypot(y - scale * toward_y) <= F64(roundings)
}

// Whether `drawn` has the hue of the shell at some angle in this range of degrees.
pub fn is_shade_between(drawn: Color, sheen: Sheen, from: F64, to: F64) -> Bool {
  // A coarse search is usually enough, and is much quicker.
  for step in [1.0, 0.02] {
    var degrees = max(from, 0.0)
    while degrees <= to {
      // The color is made as bright as it can be, so that its own rounding isn't magnified.
      facing = degrees.to_radians().cos()
      Color { red, green, blue } = sheen.color(facing, 1.0)
      bright = sheen.color(facing, 255.0 / (F64(max(red, max(green, blue))) + 0.5))
      if is_shade_of(drawn, bright, roundings: 2) { return true }
      degrees += step
    }
  }

  false
}

fn is_shade_of_amber(red: u8, green: u8, blue: u8) -> Bool {
  is_shade_of(Color { red, green, blue }, Color { red: 200, green: 100, blue: 0 })
}

test is_shade_of_amber {
  100, 50, 0    => true
  255, 205, 155 => true
  100, 53, 0    => false
  0, 100, 200   => false
}
