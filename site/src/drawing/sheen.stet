// The colors of one shell under one lamp, from face on to edge on.
import ../hues { Color }
import ../lamps { Lamp }
import ../layers { Shell }
import ../sight

// This is in degrees from face on.
const edge_on = 90

// All that draws a beetle takes its colors from one of these, and can only shade them.
pub type Sheen { pub readonly lamp: Lamp, colors: List<Color> }

// A color can change sharply within one degree, so each tilt that can be judged has its own entry.
pub fn Sheen.new(shell: Shell, lamp: Lamp) -> Sheen {
  colors =
    List.filled_by(edge_on + 1, degrees => sight.shine(shell, lamp, F64(degrees)).on_screen())
  Sheen { lamp, colors }
}

// `facing` is the cosine of the viewing angle. `shade` scales the channels alike, so that neither a
// shadow nor a highlight has a hue of its own.
pub fn Sheen.color(self, facing: F64, shade: F64) -> Color {
  degrees = facing.clamp(0.0, 1.0).acos().to_degrees()
  step = degrees.to_int_clamped(0, edge_on - 1)
  share = degrees - F64(step)
  from = @colors[step]
  to = @colors[step + 1]
  red = between(from.red, to.red, share)
  green = between(from.green, to.green, share)
  blue = between(from.blue, to.blue, share)
  gain = min(shade, 255.0 / max(1.0, max(red, max(green, blue))))

  // A highlight that's too bright for the screen pales, as it would in a photograph.
  glare = min(0.6, shade / gain - 1.0)
  Color {
    red: channel(red * gain, glare),
    green: channel(green * gain, glare),
    blue: channel(blue * gain, glare),
  }
}

fn between(from: u8, to: u8, share: F64) -> F64 { F64(from) + (F64(to) - F64(from)) * share }

fn channel(level: F64, glare: F64) -> u8 {
  u8((level + (255.0 - level) * glare + 0.5).to_int_clamped(0, 255))
}
