// The colors of one shell under one lamp, from face on to edge on.
import ../hues { Color }
import ../lamps { Lamp }
import ../layers { Shell }
import ../sight

// A sodium lamp's single wavelength makes narrow fringes, which fewer steps would blur.
const steps = 40

// All that draws a beetle takes its colors from one of these, and can only shade them.
pub type Sheen { pub readonly lamp: Lamp, colors: List<Color> }

// The steps are even in sqrt(1 - cosine), which is close to the angle and much quicker to find.
pub fn Sheen.new(shell: Shell, lamp: Lamp) -> Sheen {
  colors = List.filled_by(steps + 1, step => {
    cosine = 1.0 - (F64(step) / F64(steps)).powi(2)
    sight.shine(shell, lamp, cosine.acos().to_degrees()).on_screen()
  })

  Sheen { lamp, colors }
}

// `facing` is the cosine of the viewing angle. `shade` scales the channels alike, so that neither a
// shadow nor a highlight has a hue of its own.
pub fn Sheen.color(self, facing: F64, shade: F64) -> Color {
  place = (1.0 - facing.clamp(0.0, 1.0)).sqrt() * F64(steps)
  step = place.to_int_clamped(0, steps - 1)
  share = place - F64(step)
  from = @colors[step]
  to = @colors[step + 1]
  red = between(from.red, to.red, share)
  green = between(from.green, to.green, share)
  blue = between(from.blue, to.blue, share)
  gain = min(shade, 255.0 / max(1.0, max(red, max(green, blue))))

  // A highlight that's too bright for the screen pales, as it would in a photograph.
  glare = min(0.6, shade / gain - 1.0)
  Color {
    red: channel(red * gain, glare),
    green: channel(green * gain, glare),
    blue: channel(blue * gain, glare),
  }
}

fn between(from: u8, to: u8, share: F64) -> F64 { F64(from) + (F64(to) - F64(from)) * share }

fn channel(level: F64, glare: F64) -> u8 {
  u8((level + (255.0 - level) * glare + 0.5).to_int_clamped(0, 255))
}
